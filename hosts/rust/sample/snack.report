Utterances: 9
  line 7    length 3               <a big> [/] a big dog .
  line 9    excluded: imitation    un gato . [+ imit]
  line 10   length 3               [- spa] el perro grande .
  line 12   length 1               no .
  line 13   length 3               [- spa] &-eh quiero más ice+cream@s .
  line 14   excluded: unclear      I want xxx .
  line 15   length 4               [- spa] me duele el pie .
  line 16   excluded: false start  the +//.
  line 17   length 3               more milk , Elmo .

Mean length of utterance, in words
  overall: 2.83 (17 in 6)
  eng: 3.00 (6 in 2)
  spa: 3.50 (7 in 2)
  mixed: 3.00 (3 in 1)
  undetermined: 1.00 (1 in 1)

Switches within utterances: 1
  más (line 13) -> ice_cream (line 13)

Switches between utterances: 3
  dog (line 7) -> el (line 10)
  ice_cream (line 13) -> me (line 15)
  el (line 15) -> more (line 17)

Concepts, combined: 12
  a (line 7)
  big (line 7), grande (line 10)
  dog (line 7), perro (line 10)
  el (line 10), el (line 15)
  no (line 12)
  quiero (line 13)
  más (line 13), more (line 17)
  ice_cream (line 13)
  me (line 15)
  duele (line 15)
  pie (line 15)
  milk (line 17)

Concepts, eng: 6
  a (line 7)
  big (line 7)
  dog (line 7)
  ice_cream (line 13)
  more (line 17)
  milk (line 17)

Concepts, spa: 8
  el (line 10), el (line 15)
  perro (line 10)
  grande (line 10)
  quiero (line 13)
  más (line 13)
  me (line 15)
  duele (line 15)
  pie (line 15)

Unsettled words: 1
  no (line 12)

Unlisted words: 1
  elmo (line 17)
