(Aye_aye:55,(Mouse_lemur:38,((Indri:20,Sifaka:20):15,Ring_tail:35):3):17);
(((Ring_tail:35,(Sifaka:21,Indri:21):14):3,Mouse_lemur:38):17,Aye_aye:55);
(Aye_aye:55,(Ring_tail:38,((Indri:21,Sifaka:21):15,Mouse_lemur:36):2):17);
(Aye_aye:56,(Mouse_lemur:38,(Ring_tail:34,(Indri:21,Sifaka:21):13):4):18);
