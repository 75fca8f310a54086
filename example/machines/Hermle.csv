number,description,kind,diameter,angle,cutting length,flutes,material,holder,taper,holder length,reach,length correction
1,Messerkopf D50,face mill,50,45,6,5,HM,Aufsteckdorn 22,SK40,35,40,74.968
7,Schaftfräser D10,end mill,10,,22,4,solid carbide,ER32,SK40,70,38,108.052
12,Kugelfräser D6,ball end mill,6,,12,2,solid carbide,Weldon 6,SK40,50,25,75.440
