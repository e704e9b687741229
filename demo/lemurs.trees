#NEXUS

Begin trees;
	Translate
		1 Sifaka,
		2 Aye_aye,
		3 Indri
;
tree STATE_0 [&lnP=-5.1] = [&R] ((1:[&rate=0.9]20.145,3:[&rate=1.1]20.145):34.855,2:55.0);
tree STATE_1000 [&lnP=-4.8] = [&R] (2:[&rate=1.0]5.41E1,(3:19.7,1:19.7):34.4);
End;
