@UTF8
@Begin
@Languages:	eng, spa
@Participants:	CHI Ana Target_Child, MOT Mother
@Comment:	This sample is made up.
*CHI:	more milk .
@Bg:	story
*CHI:	el perro .
*CHI:	no . [+ bch]
*CHI:	xxx .
*CHI:	el gato grande .
*CHI:	the dog is big .
@Eg:	story
@G:	play
*CHI:	quiero más .
*CHI:	uno dos tres . [+ rote]
@End
