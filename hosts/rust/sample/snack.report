Utterances: 9
  line 7    length 3               <a big> [/] a big dog .
  line 9    excluded: imitation    un gato . [+ imit]
  line 10   length 3               [- spa] el perro grande .
  line 12   length 1               no .
  line 13   length 3               [- spa] &-eh quiero más ice+cream@s .
  line 14   excluded: unclear      I want xxx .
  line 15   length 4               [- spa] me duele el pie .
  line 16   excluded: false start  the +//.
  line 17   length 3               more milk , Elmo .
