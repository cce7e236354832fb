id,from,to,kind,elevator,length,slope_up,slope_down,curb_up,curb_down,width,cobbles,name
1,comercio,arco,crossing,,77,0,0,10,10,4000,none,Praça do Comércio
2,arco,conceicao,sidewalk,,142,1,0,0,0,5000,flat,Rua Augusta
3,conceicao,vitoria,sidewalk,,158,1,0,0,0,5000,flat,Rua Augusta
4,vitoria,justa,sidewalk,,171,1,0,0,0,5000,flat,Rua Augusta
5,justa,rossio,sidewalk,,160,1,0,20,0,5000,flat,Rua Augusta
6,rossio,restauradores,sidewalk,,310,2,0,20,20,2000,flat,Rua Primeiro de Dezembro
7,justa,justa-foot,sidewalk,,80,0,0,0,0,2500,flat,Rua de Santa Justa
8,justa-foot,justa-top,elevator,santa-justa,30,0,0,10,10,850,none,Elevador de Santa Justa
9,justa-top,carmo,ramp,,114,0,3,0,0,1500,none,Passadiço do Carmo
10,carmo,chiado,sidewalk,,210,2,4,0,20,1200,flat,Rua Serpa Pinto
11,vitoria,crucifixo,sidewalk,,116,0,0,0,0,3000,flat,Rua da Vitória
12,crucifixo,garrett,sidewalk,,390,7.5,0,0,0,1100,flat,Rua Nova do Almada
13,garrett,chiado,sidewalk,,194,7,0,0,0,1800,flat,Rua Garrett
14,garrett,carmo,sidewalk,,133,13,0,60,0,800,rough,Calçada do Sacramento
15,chiado,trindade,sidewalk,,310,6,0,20,20,1000,flat,Rua da Misericórdia
16,rossio,trindade,stairs,,337,0,0,0,0,3000,flat,Calçada do Duque
17,trindade,alcantara,sidewalk,,218,4,0,0,0,1200,flat,Rua de São Pedro de Alcântara
18,restauradores,alcantara,sidewalk,,265,17.7,0,0,0,900,rough,Calçada da Glória
19,vitoria,fanqueiros,sidewalk,,148,0,0,20,20,3000,flat,Rua da Vitória
20,fanqueiros,madalena,elevator,castelo,45,0,0,0,0,900,none,Elevador Castelo
21,madalena,castelo,sidewalk,,420,9,0,40,0,1000,rough,Costa do Castelo
