Tea	101	90	Ann	5200	a1
Tea	104	102	Vic	12	c3
Pluto	103	77	Cy	9000	p1
Tea	102	101	Ann	5260	b2
Tea	105	104	Bo	5260	b2
Pluto	106	103	Dee	9040	p2
Pluto	107	106	Eli	9000	p1
Tea	105	104	Bo	5260	b2
Pluto	106	103	Dee	9040	p2
Pluto	109	107	Dee	9040	p2
Pluto	110	109	Eli	9000	p1
Tea	111	108	Bo	5300	d4
