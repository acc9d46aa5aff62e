@UTF8
@Begin
@Languages:	eng, spa
@Participants:	CHI Ana Target_Child, MOT Mother
@Comment:	This sample is made up.
*MOT:	what's that ?
*CHI:	<a big> [/] a big dog .
*MOT:	y eso es un gato .
*CHI:	un gato . [+ imit]
*CHI:	[- spa] el perro grande .
*MOT:	do you want some pie ?
*CHI:	no .
*CHI:	[- spa] &-eh quiero más ice+cream@s .
*CHI:	I want xxx .
*CHI:	[- spa] me duele el pie .
*CHI:	the +//.
*CHI:	more milk , Elmo .
@End
