id,latitude,longitude,rest
comercio,38.70775,-9.13650,yes
arco,38.70840,-9.13680,no
conceicao,38.70960,-9.13735,no
vitoria,38.71095,-9.13790,no
justa,38.71240,-9.13855,no
rossio,38.71370,-9.13935,yes
restauradores,38.71580,-9.14170,yes
justa-foot,38.71212,-9.13940,yes
justa-top,38.71212,-9.13940,no
carmo,38.71200,-9.14070,yes
crucifixo,38.71070,-9.13920,no
garrett,38.71090,-9.14010,no
chiado,38.71060,-9.14230,yes
trindade,38.71330,-9.14320,no
alcantara,38.71510,-9.14420,yes
fanqueiros,38.71140,-9.13630,no
madalena,38.71150,-9.13580,yes
castelo,38.71250,-9.13290,yes
