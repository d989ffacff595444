stet 55 sha384:26ddffcae810c9e652173bd82c143449b901fbec22662ef3d37be99e9c436ea6b13803723d2f2c6d0cbd96cded67af8a

// All that this program may access. If its code needs more, stet check says what to add.
limits src/main.stet
  may run nothing
  may read args
  may edit $1
  // Rescue files. A limit can't say "beside $1", and a * stands for just one name. So these allow
  // such files in the working folder, and in any that's up to 16 folders from the root.
  may edit *.rescue*
  may edit /*.rescue*, /*/*.rescue*, /*/*/*.rescue*, /*/*/*/*.rescue*, /*/*/*/*/*.rescue*
  may edit /*/*/*/*/*/*.rescue*, /*/*/*/*/*/*/*.rescue*, /*/*/*/*/*/*/*/*.rescue*
  may edit /*/*/*/*/*/*/*/*/*.rescue*, /*/*/*/*/*/*/*/*/*/*.rescue*, /*/*/*/*/*/*/*/*/*/*/*.rescue*
  may edit /*/*/*/*/*/*/*/*/*/*/*/*.rescue*, /*/*/*/*/*/*/*/*/*/*/*/*/*.rescue*
  may edit /*/*/*/*/*/*/*/*/*/*/*/*/*/*.rescue*, /*/*/*/*/*/*/*/*/*/*/*/*/*/*/*.rescue*
  may edit /*/*/*/*/*/*/*/*/*/*/*/*/*/*/*/*.rescue*, /*/*/*/*/*/*/*/*/*/*/*/*/*/*/*/*/*.rescue*
