# Things that can be drawn: a starter list for the picture reading.

# People
alpino alpini amanti angelo angeli arciere atleta atleti attore attori avi bimbo bimbi boia cuoco
dama dame dea dee dei dio eremita eroe eroi fante fanti fata fate frate frati gnomo ladro ladri
maga maghi mago mimo mimi moro mori nano nani nonna nonno orco oste osti papa pastore pirata
pirati prete preti re regina rei reo santa santi santo sarta sarte sarti sarto soldato sposa sposi
suora suore

# The body
anca anche arti arto baffi barba bocca capo collo coda code corna corno cuore dente denti dita
dito gola mani mano mento menti nasi naso nei neo nuca occhi occhio ossa ossi osso peli pelo piede
piedi seno teste testa visi viso

# Animals
agnello alce alci ala ali ape api aquila ara are ariete asina asini asino boa bue buoi cane cani
capra capre cavallo cervi cervo cigno cobra corvi corvo foca gallo galli gatta gatti gatto gazza
gru gufi gufo iena iene lama leone leoni lepre lepri lince lontra lupa lupi lupo merli merlo mosca
mosche muli mulo oca oche orata orate orca orsa orsi orso pavone pesce pesci pollo polli rana rane
ratti ratto ricci riccio rondine serpe serpi tarlo tassi tasso tigre tonni tonno topi topo tori
toro trota trote verme vermi vespa vespe volpe

# Plants and food
abete abeti acini acino aglio agli arancia cavolo ceci cedro cera ceri cero edera erba erbe fava
fave fichi fico fieno fiore fiori foglia fungo gelato giglio grano latte limone mais mela mele
meli melo miele mora more noce noci oli olio oliva olive olmi olmo palma pane pani pasta pepe pera
pere peri pero pesca pigna pini pino rami ramo rapa rape riso rosa rose rovi rovo sale salame semi
seme spiga spina spine tè timo torta torte uova uovo uva vini vino viola viole vite viti

# Places
aia aie antro arco archi arena baia bar campo casa case cava cave chiesa cima cime colle colli
costa coste diga duna dune fari faro fiume foce foci fonte fonti fossa grotta isola isole lago
laghi lido lidi luna mare mari meta molo moli monte monti mura muri muro nidi nido nube nubi oasi
onda onde orti orto ovile ponte ponti porti porto pozzo prati prato rio riva rive sole stella
stelle strada tana tane tetti tetto torre torri valle via vie villa ville

# Things
aghi ago altare ami amo ancora anelli anello anta ante armi arma arpa arpe asce ascia assi asso
asta aste auto bara bare barca bici borsa botte botti busta calza campana candela canna canne
carro carri carta carte cassa casse catena cesta ceste cesti cesto chiave chiodo corda corde corona
cubo dadi dado disco elica elmi elmo falce fili filo forno fune funi fusi fuso giara gonna lancia
lame lente lenti letti letto libri libro lima lime lira lire lume lumi mappa maschera mitra mola
mole moneta monete moto nastro nave navi nodi nodo nota note ori oro otre otri pala pale pali palla
palo penna penne perla perle piatto pila pile pipa pipe porta porte radio remi remo rete reti
ruota ruote sacco saio sassi sasso scala scale scopa scudo scure secchio sedia sedie sega sella
selle spada spade tavolo tazza tela tele teli telo tenda tende tini tino toga tram treni treno
tromba trono tubi tubo urna urne vasi vaso vela vele veli velo zaino zappa
