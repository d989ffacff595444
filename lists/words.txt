# Common Italian words: a starter list for the solution. The pictures count as words too.

# Articles, prepositions, pronouns and conjunctions
a ad agli ai al all' alla alle allo anche c' che chi ci ciò coi col come con cui d' da dagli dai
dal dall' dalla dalle degli dei del dell' della delle dello di dove e è ed egli ella essa esse essi
esso fra gli i il in io l' la le lei li lo loro lui ma me mi mia mie miei mio ne né negli nei nel
nell' nella nelle noi non nostra nostri nostro o ogni per perché però qual quale quando quel quella
quello quest' questa queste questi questo se sé senza si sì sopra sotto su sua sue sui sul sull'
sulla suo suoi te ti tra tu tua tue tuo tuoi tutta tutte tutti tutto un un' una uno verso vi voi

# Adverbs and numbers
allora ancora assai bene cento così domani dopo due fuori già giù ieri insieme là mai male meglio
meno mille molto no nove oggi oltre ora ormai otto più po' poco poi presto prima qua quasi qui sei
sempre sette solo spesso subito tanto tardi tre troppo venti

# Verbs
ama amano amare amata amate amati amato andare aprire arriva avere bere cade cadere cambiare canta
cantare capire cerca cercare chiama corre correre crede credere dà dare data dato deve dice dire
dorme dormire entra entrare era erano essere fa fare fatta fatti fatto finire fu gioca giocare
gira girare ha hai hanno ho lascia lavora lavorare legge leggere mangia mangiare mettere mira
mirare nasce nata nato osa osare paga pagare pare parla parlare partire passa passare pensa
pensare perde perdere portare posa può resta restare ride ridere rimane sa salire sapere sarà
scrive scrivere sente sentire sia sogna sognare sono spera sperare sta stare stata stato temere
tenere tira tirare torna tornare trova trovare usa usare uscire va vale vede vedere vende venire
viene vince vincere vive vivere vola volare vuole

# Nouns
accordo acqua affare affari aiuto alba allarme amica amiche amici amicizia amico amore amori anima
animale animali anime animo anni anno aria aroma aromi arte artista attesa atti atto autore autori
avventura azione baci bacio ballo bambini bambino bellezza bosco caffè calma calore cammino canti
canto canzone capitale capitano carattere carità casi caso causa cena cene cielo cinema città
classe clima colore colori colpa colpo commedia concerto conti conto coraggio corpo corsa corso
corte cosa cose costume cultura cura cure danza denaro desiderio destino diario difesa dolore
dolori domanda donna donne doni dono dote doti dovere errore errori esame esami estate età
famiglia fama fame fantasia fatica favola favore fede festa feste figli figlia figlio figura fine
forma forme fortuna forza frase frasi fratello fuoco gara gare gente gesto giardino giochi gioco
gioia giornale giornata giorni giorno giro gloria governo grazia guerra guida gusto idea idee
ideale incanto incontro inverno ira lavori lavoro lettera lettere lettore lezione libertà linea
lingua lode lotta luce luci luogo madre maestra maestro maniera marina marito materia mattina
memoria mente mercato merito mese mesi mestiere metodo minuto misura mistero misteri mito moda
modi modo moglie momento mondo morale morte mostra motivo motore musica natale natura nemici
nemico neve nome nomi notizia notte notti numero occasione odio odore ombra onore opera opere
orario ordine ore ospite pace padre paese paesi pagina parere parola parole parte parti partita
passi passione passo patria paura pausa pazienza pena pene pensiero pericolo persona persone peso
piacere piano piazza pietà pioggia poema poesia poeta poeti popolo posta posti posto potere pranzo
premio prezzo primavera problema prova prove punto racconto ragazza ragazzo ragione realtà regalo
regola respiro resto ricordi ricordo rima rime rimedio riposo risata risate risposta ritardo riti
ritmo rito ritorno romanzo rosario rumore salute sapore scelta scena scene scienza scuola segno
segreto senso sentiero sera serata sere serie sete signora signore silenzio sogni sogno sonno
sorella sorpresa sorriso sorte spazio speranza speranze spesa spese spirito stagione stanza stile
stima storia storie studio successo suono talento teatro tema temi tempi tempo terra terre tesoro
timore timori toni tono trama trame tramonto uomini uomo vacanza valore valori vento verità versi
viaggio vita vittoria voce voci voglia volo volontà volta volto voto zia zio zona

# Adjectives
alta alte alti alto altra altri altro amara amare amari amaro antica antichi antico aperta aperto
ardente ardito attento avara avaro bassa basso bei bel bella belle belli bello bianca bianco breve
brevi buon buona buone buoni buono calda caldo cara care cari caro celebre certa certo chiara
chiaro comune corta corto divina divino dolce dolci dorata dorato dura duri duro enorme eterna
eterno facile falsa falso famosa famoso fatale fedele felice felici fiera fiero forte forti fredda
freddo fresca fresco gentile giovane giusta giusto gran grande grandi grave immenso intera intero
italiana italiano largo leale lenta lento libera libero lieta lieto lieve lontana lontano lunga
lungo matura maturo mite miti moderna moderno naturale nera nere neri nero nobile noto nuova nuove
nuovi nuovo onesta onesto oscura oscuro perfetta perfetto piccola piccolo piena pieno povera povero
primo profondo pura puro rapida rapido rara rare rari raro reale reali ricca ricco romana romane
romani romano rossa rosso sacra sacro saggio sana sano secca secco semplice serena sereno seria
serio severa severo sicura sicuro sincera sincero sola solare sottile strana strano tenera tenero
triste ultima ultimo umana umano umile unica unico utile vana vano vecchia vecchio veloce vera
verde vere veri vero vicina vicino viva vivo

# Names
Anna Dante Italia Maria Mario Milano Napoli Roma Torino Verona
