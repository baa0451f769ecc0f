code,name,L,a,b,spools
101,White,96.5,-0.5,2.5,1
102,Ivory,91.4,-0.7,12.3,3
103,Silver,79.4,-0.3,-1.2,5
104,Ash,63.9,-0.3,-1.3,2
105,Steel,48.2,-0.8,-3.4,4
106,Charcoal,27.0,-0.3,-2.9,1
107,Black,8.3,0.5,-1.4,3
108,Blush,82.9,15.6,5.9,5
109,Rose,63.9,38.8,4.2,2
110,Fuchsia,45.2,64.2,-5.3,0
111,Scarlet,45.8,62.4,41.8,1
112,Cherry,37.1,56.4,28.5,3
113,Burgundy,23.5,34.8,9.8,5
114,Peach,78.7,17.2,29.0,2
115,Orange,61.6,40.6,62.3,4
116,Rust,43.6,36.3,40.6,1
117,Lemon,89.9,-10.6,64.9,3
118,Sunflower,80.9,3.7,77.0,5
119,Gold,67.9,9.2,62.5,2
120,Sand,76.9,2.3,24.4,4
121,Tan,57.9,9.3,29.4,1
122,Cocoa,33.3,12.7,19.5,3
123,Espresso,18.8,6.6,8.3,5
124,Mint,84.3,-18.8,9.4,0
125,Lime,72.6,-34.9,58.3,4
126,Kelly,50.6,-45.3,28.6,1
127,Olive,45.8,-10.4,32.6,3
128,Forest,27.8,-22.3,10.4,5
129,Aqua,75.2,-25.2,-9.1,2
130,Teal,45.8,-23.5,-12.1,4
131,Ice,87.4,-3.7,-10.2,1
132,Sky,70.8,-6.5,-27.2,3
133,Cornflower,54.7,4.3,-39.6,5
134,Denim,38.0,4.0,-30.1,2
135,Royal,32.1,19.8,-51.7,4
136,Navy,17.8,7.3,-24.6,1
137,Midnight,11.2,4.4,-15.5,3
138,Lilac,71.3,16.4,-20.5,5
139,Violet,38.8,36.1,-41.3,2
140,Plum,22.6,24.7,-19.3,4
