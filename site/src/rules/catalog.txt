1 | Bruno Brann… | Belancre, 1884 | Ruben Branoviets | 70dfc423
2 | Hugo Jell… | Skarhaven, 1885 | Hanna Yelshouc | b780bb1f
3 | Otto Thann… | Zelnograd, 1886 | Nils Tanveyk | c6db17c2
4 | Milo Brann… | Marisola, 1881 | Frida Branoveets | ba699e34
5 | Gregor Schwei… | Gullwick, 1882 | Pavel Shveycan | 1a22f06e
6 | Berta Dietz… | Skarhaven, 1886 | Ulric Deetslouff | f804e5e1
7 | Ulric Wietz… | Zelnograd, 1883 | Josef Vietscoph | 57bf5535
8 | Stefan Dietz… | Gullwick, 1884 | Nadia Deetslouph | 98428da4
9 | Stefan Thiel… | Skarhaven, 1882 | Tomas Tielshou | bdc2c633
10 | Bruno Reiff… | Zelnograd, 1886 | Viktor Reyffercou | e009952b
11 | Felix Reiff… | Zelnograd, 1881 | Otto Reyphencou | 4e187094
12 | Gregor Krauth… | Zelnograd, 1885 | Selma Croutriell | 2ae887b2
13 | Emil Mauss… | Gullwick, 1881 | Petra Maussceyt | 5c1bace4
14 | Ilse Kauss… | Zelnograd, 1884 | Petra Coustel | 6ac8582d
15 | Lorenz Thann… | Belancre, 1884 | Gregor Tanveyl | 505cee80
16 | Bruno Krauth… | Marisola, 1881 | Stefan Crautveell | 2ad9d9a0
17 | Marta Jess… | Belancre, 1885 | Olga Yesslovits | 04fc6306
18 | Lena Mauss… | Gullwick, 1884 | Marta Mousceyt | 865519fe
19 | Davin Wietz… | Gullwick, 1884 | Ruben Veetzcoph | dc459ecf
20 | Tilda Leith… | Gullwick, 1884 | Marta Leytcaus | d31aec2c
21 | Edda Kauss… | Skarhaven, 1885 | Emil Coustel | a004081c
22 | Petra Jauk… | Marisola, 1881 | Olga Youcerits | e4200928
23 | Zofia Kauss… | Skarhaven, 1881 | Vera Cousthel | 749579d7
24 | Tilda Weiss… | Zelnograd, 1885 | Greta Veysrouph | 3b4cb71e
25 | Nadia Jauk… | Marisola, 1882 | Otto Youcewits | 8159c348
26 | Petra Mauss… | Zelnograd, 1883 | Lena Mousleyt | a514d194
27 | Casper Weiss… | Zelnograd, 1885 | Petra Veisscouff | 8e1670c9
28 | Lorenz Wietz… | Zelnograd, 1884 | Milo Veetskoph | 812959df
29 | Anton Wietz… | Gullwick, 1883 | Edda Weetscoph | ff28e18a
30 | Una Jell… | Skarhaven, 1882 | Zofia Yelshouc | ad1d76e4
31 | Olga Leith… | Zelnograd, 1885 | Viktor Leytcous | 05d657b4
32 | Nadia Kauss… | Zelnograd, 1883 | Zofia Coustel | 61e85275
33 | Olga Brann… | Gullwick, 1885 | Bruno Branoveets | 20f5bff9
34 | Anton Brann… | Belancre, 1883 | Rosa Branoreets | e752c2ac
35 | Frida Koll… | Zelnograd, 1884 | Zofia Colveyt | 400d3aa4
36 | Otto Reiff… | Zelnograd, 1886 | Emil Reyffencou | f6dd21c0
37 | Viktor Schwei… | Skarhaven, 1884 | Ivo Shveycan | b0cbaa4c
38 | Nadia Kietz… | Zelnograd, 1881 | Olga Keetsvan | 8d41e1ef
39 | Selma Weiss… | Skarhaven, 1883 | Tilda Veyscauph | 31e23444
40 | Otto Kauss… | Skarhaven, 1881 | Emil Coustal | 7555bd05
41 | Tilda Weiss… | Belancre, 1881 | Tomas Veisrouph | b8d4bc53
42 | Davin Thann… | Gullwick, 1884 | Otto Tanweyc | e00b8066
43 | Tilda Jess… | Gullwick, 1885 | Rosa Yesscovits | d510b487
44 | Lena Reiff… | Skarhaven, 1884 | Casper Reyffencou | cf7043c4
45 | Hanna Krauth… | Marisola, 1882 | Petra Crautveell | a0d47bcd
46 | Marta Jell… | Zelnograd, 1883 | Tilda Yellshouc | 3288fbcf
47 | Tilda Schwei… | Gullwick, 1886 | Ilse Shveycarn | 79a6af7d
48 | Ilse Wauth… | Belancre, 1882 | Zofia Vouteis | 3a55373e
49 | Casper Jess… | Belancre, 1885 | Davin Jescovits | cbcfdb5d
50 | Gregor Jauk… | Skarhaven, 1882 | Edda Joucerits | 9bff98d8
51 | Milo Kauss… | Zelnograd, 1884 | Petra Cousstall | 0241a765
52 | Ivo Wietz… | Gullwick, 1882 | Dora Veetzcoph | 5ea640c1
53 | Lena Schwei… | Skarhaven, 1883 | Selma Shveycan | fb8f9517
54 | Nadia Krauth… | Skarhaven, 1882 | Olga Croutviel | 4a09a4ae
55 | Dora Brann… | Belancre, 1881 | Davin Branoreets | b5f746d9
56 | Gregor Leith… | Gullwick, 1884 | Dora Leytnous | 281c80ab
57 | Lena Kietz… | Zelnograd, 1886 | Nadia Ceetsvan | fd241eea
58 | Ada Krauth… | Zelnograd, 1886 | Vera Croutreell | d0eeda21
59 | Viktor Krauth… | Belancre, 1883 | Dora Croutveel | 7f2482cd
60 | Tilda Jell… | Zelnograd, 1884 | Greta Yelshoub | 1592df64
61 | Bruno Reiff… | Gullwick, 1882 | Vera Reyphencou | 37bb1919
62 | Vera Kietz… | Marisola, 1883 | Otto Ceetsvan | 2502fdfd
63 | Marta Mauss… | Belancre, 1885 | Olga Mousceyt | 484cc57f
64 | Emil Schaul… | Skarhaven, 1885 | Lorenz Shoulnits | 45423ccc
65 | Greta Kietz… | Skarhaven, 1886 | Dora Ceetsman | e358b425
66 | Pavel Jauk… | Marisola, 1881 | Ruben Youcevits | b54f9b7e
67 | Felix Schwei… | Zelnograd, 1885 | Berta Schveycan | baddc932
68 | Gregor Thiel… | Marisola, 1884 | Pavel Teelshou | 1a069a43
69 | Lorenz Wietz… | Marisola, 1881 | Pavel Veetskoph | 41531625
70 | Dora Jess… | Belancre, 1882 | Tomas Yescovits | dcb53707
71 | Lena Jauk… | Marisola, 1886 | Ilse Youcerits | 1d2eba40
72 | Gregor Wietz… | Belancre, 1883 | Pavel Veetsloph | ad4b713a
73 | Tomas Schaul… | Marisola, 1881 | Anton Shoulnits | d13247c7
74 | Josef Krauth… | Zelnograd, 1885 | Frida Croutreell | 039cf19a
75 | Anton Brann… | Belancre, 1883 | Josef Branoveets | bbdddc32
76 | Frida Jauk… | Gullwick, 1882 | Davin Youcerits | b2d170fd
77 | Felix Koll… | Gullwick, 1882 | Vera Colreyt | adc623e7
78 | Hugo Kauss… | Zelnograd, 1883 | Josef Cousstell | 8176ffd0
79 | Frida Krauth… | Skarhaven, 1882 | Clara Croutriel | d6b54fb0
80 | Josef Kauss… | Marisola, 1885 | Frida Coustell | 8c0f3fb1
81 | Vera Thann… | Gullwick, 1886 | Zofia Thanveyl | 8af4a56a
82 | Vera Thiel… | Skarhaven, 1886 | Tilda Teelshar | c357fdce
83 | Greta Reiff… | Gullwick, 1884 | Nadia Reyphercou | 4df0b615
84 | Una Brann… | Belancre, 1885 | Viktor Branoreets | d614731b
85 | Tomas Brann… | Zelnograd, 1885 | Stefan Branoveets | efbfa1fd
86 | Bruno Weiss… | Belancre, 1884 | Clara Veyscouph | 5a16d609
87 | Hugo Weiss… | Belancre, 1884 | Felix Veysrouph | 38ea800f
88 | Ivo Jauk… | Marisola, 1882 | Nils Youcerits | 8a522672
89 | Dora Schwei… | Zelnograd, 1885 | Viktor Shveycarn | 72190166
90 | Zofia Kauss… | Zelnograd, 1882 | Berta Cousstel | c07e9e1e
91 | Rosa Brann… | Gullwick, 1881 | Tilda Branoveets | f0c44d18
92 | Milo Wietz… | Zelnograd, 1882 | Ivo Veetsloph | c462b85e
93 | Edda Leith… | Gullwick, 1882 | Pavel Leytnouss | 687eeaab
94 | Zofia Schwei… | Zelnograd, 1881 | Petra Shveican | 0c071b02
95 | Petra Mauss… | Gullwick, 1884 | Viktor Moussceyth | 54f7bc17
96 | Hugo Reiff… | Skarhaven, 1882 | Ada Reyphencou | 23eb748b
97 | Josef Thiel… | Skarhaven, 1884 | Dora Teelshau | a54af018
98 | Josef Reiff… | Gullwick, 1885 | Zofia Reyphencou | a49260ee
99 | Selma Kietz… | Zelnograd, 1884 | Nils Cietsvan | 0e24bca0
100 | Nils Wietz… | Zelnograd, 1885 | Ivo Veetscoph | 20814886
101 | Clara Leith… | Zelnograd, 1881 | Lena Leytkous | 52fe7a61
102 | Nadia Thann… | Belancre, 1882 | Petra Tannveyc | bbd19603
103 | Davin Wauth… | Zelnograd, 1886 | Rosa Vouteys | ade24bb5
104 | Davin Wietz… | Belancre, 1884 | Greta Veetsloph | 36d72a9d
105 | Selma Mauss… | Gullwick, 1883 | Ruben Mausceyt | fda2f494
106 | Greta Leith… | Gullwick, 1883 | Marta Leytnaus | 37ed2b63
107 | Edda Thann… | Zelnograd, 1885 | Hugo Tanveyl | dd8af73c
108 | Emil Dietz… | Zelnograd, 1885 | Marta Deetshouph | 43a0c5d2
109 | Hugo Mauss… | Zelnograd, 1881 | Nils Mouskeyt | 08fb96f3
110 | Nadia Koll… | Belancre, 1884 | Olga Colreyt | 2121ff02
111 | Pavel Jess… | Belancre, 1885 | Olga Jescovits | 52ddf4dd
112 | Ada Kauss… | Zelnograd, 1883 | Una Coustel | b45a7b11
113 | Lena Reiff… | Gullwick, 1885 | Nadia Reyphencou | 8491f090
114 | Lorenz Weiss… | Marisola, 1882 | Clara Veyscouff | 54ddd39e
115 | Josef Thann… | Skarhaven, 1882 | Frida Tannveyc | c8a94608
116 | Bruno Wauth… | Zelnograd, 1886 | Ada Vouteys | 1eb0ea5c
117 | Rosa Kietz… | Gullwick, 1881 | Edda Ceetsvan | a0f4a6be
118 | Ruben Kietz… | Skarhaven, 1881 | Davin Cietsvan | c1860c2a
119 | Frida Weiss… | Skarhaven, 1882 | Ivo Veyscouph | 89ccdfed
120 | Marta Krauth… | Marisola, 1886 | Davin Crautveell | f54e918e
121 | Zofia Kietz… | Zelnograd, 1883 | Josef Cietsvan | ad800c19
122 | Anton Weiss… | Gullwick, 1881 | Marta Veyscouph | cea7fc38
123 | Casper Weiss… | Skarhaven, 1886 | Tilda Veysrouph | 60c5ebea
124 | Marta Wietz… | Gullwick, 1881 | Lena Veetsloph | 6887f0d9
125 | Hanna Reiff… | Gullwick, 1882 | Ulric Reyphencou | 6ac838cb
126 | Olga Schwei… | Gullwick, 1886 | Milo Shveycarn | f0a3d67f
127 | Milo Wauth… | Zelnograd, 1886 | Una Vouteyss | e146d007
128 | Una Jauk… | Marisola, 1882 | Nadia Youcewits | 0b99dc6f
129 | Pavel Kauss… | Belancre, 1884 | Hugo Coustel | 73d85d95
130 | Vera Leith… | Skarhaven, 1882 | Ada Leytnous | da96a665
131 | Zofia Leith… | Zelnograd, 1885 | Ivo Leytkous | 8508e80a
132 | Selma Koll… | Marisola, 1881 | Viktor Colveyt | f8d6f2e9
133 | Felix Schief… | Marisola, 1884 | Olga Sheefcal | cf647e57
134 | Lorenz Koll… | Zelnograd, 1883 | Gregor Colveyt | ccee8954
135 | Ilse Dietz… | Marisola, 1884 | Vera Deetshouph | 547649fe
136 | Clara Koll… | Gullwick, 1886 | Lena Colreyth | ff84cfcd
137 | Stefan Jell… | Gullwick, 1884 | Nils Yelshouc | 8b5d24da
138 | Ruben Weiss… | Gullwick, 1881 | Vera Veyscouph | 18b45837
139 | Hugo Reiff… | Gullwick, 1885 | Dora Reyphencou | b77c26d5
140 | Ada Weiss… | Gullwick, 1882 | Stefan Veysrouph | 0bf16d7a
141 | Tomas Jess… | Gullwick, 1886 | Ruben Yeslovits | f83e01d9
142 | Ilse Koll… | Gullwick, 1884 | Lena Collreyt | cc7f8e64
143 | Hanna Schwei… | Skarhaven, 1886 | Clara Shveycan | 78c8abc3
144 | Edda Wietz… | Gullwick, 1886 | Bruno Veetsloph | 01bab5bf
145 | Hugo Kauss… | Gullwick, 1882 | Rosa Cousstal | 592c6175
146 | Otto Jauk… | Skarhaven, 1886 | Edda Youcevits | 57a6d0ca
147 | Petra Dietz… | Gullwick, 1885 | Tomas Deetshouph | f5aadd24
148 | Milo Koll… | Skarhaven, 1885 | Berta Colveyt | 07af1d43
149 | Berta Kauss… | Gullwick, 1886 | Josef Cousthal | ceaa1a81
150 | Lorenz Schwei… | Belancre, 1882 | Anton Shveycann | 3d701ef6
151 | Tilda Thiel… | Skarhaven, 1883 | Ulric Teelshau | a4c69366
152 | Davin Leith… | Skarhaven, 1884 | Marta Leytcaus | c31b16aa
153 | Stefan Wauth… | Zelnograd, 1884 | Petra Vouteyst | 05474a89
154 | Olga Koll… | Skarhaven, 1884 | Viktor Colreyt | 700dfaa9
155 | Ruben Thann… | Gullwick, 1885 | Vera Tanveyc | 266d1b89
156 | Olga Wauth… | Zelnograd, 1884 | Josef Vouteyss | 426fe3da
157 | Edda Mauss… | Zelnograd, 1886 | Clara Mousleyt | fce39924
158 | Josef Mauss… | Skarhaven, 1882 | Nadia Mousleyt | 4a0a2880
159 | Olga Koll… | Skarhaven, 1881 | Dora Colveyt | 22e2cc52
160 | Nadia Schwei… | Zelnograd, 1882 | Una Schveycarn | 2f110854
161 | Dora Leith… | Zelnograd, 1885 | Hanna Leytcous | 9b58dabd
162 | Ruben Reiff… | Gullwick, 1886 | Felix Reyphencou | f33f764c
163 | Tilda Wietz… | Gullwick, 1882 | Berta Veetsloph | 983f3a3e
164 | Felix Koll… | Skarhaven, 1883 | Josef Colreyt | 7d8c10ea
165 | Davin Kauss… | Skarhaven, 1881 | Greta Coustel | 37049ab4
166 | Lena Weiss… | Gullwick, 1886 | Otto Veyscauph | 3580a9e0
167 | Anton Reiff… | Skarhaven, 1884 | Casper Reyffercou | 44ebf409
168 | Dora Mauss… | Zelnograd, 1886 | Davin Mousleyt | 19280bb8
169 | Olga Schwei… | Marisola, 1884 | Hanna Shveycarn | a35a3230
170 | Casper Wietz… | Belancre, 1885 | Lorenz Veetscoph | 88b07af2
171 | Milo Weiss… | Gullwick, 1881 | Frida Veysrouph | 6eb55d5a
172 | Petra Kauss… | Skarhaven, 1881 | Davin Caustel | 34e7e121
173 | Casper Jess… | Belancre, 1885 | Dora Yeslovits | fd69bb34
174 | Felix Kietz… | Marisola, 1886 | Bruno Ceetsvann | 27ce7e1b
175 | Ivo Kauss… | Skarhaven, 1882 | Zofia Cousthal | 8b9913e6
176 | Ilse Weiss… | Gullwick, 1886 | Nils Weysscouph | 5cb2ca67
177 | Edda Weiss… | Zelnograd, 1886 | Una Veysrouff | 05c6af5e
178 | Ulric Schwei… | Zelnograd, 1886 | Rosa Shveykan | 26565810
179 | Petra Reiff… | Skarhaven, 1883 | Stefan Reyffercou | 4dfeb3e9
180 | Selma Wauth… | Belancre, 1884 | Nils Voutheys | c6bd9562
181 | Otto Reiff… | Skarhaven, 1882 | Marta Reyffencou | d32e7e30
182 | Ruben Jell… | Skarhaven, 1884 | Pavel Jelshouc | 43e6a7eb
183 | Casper Krauth… | Zelnograd, 1885 | Ilse Croutreell | 6091af12
184 | Rosa Wietz… | Belancre, 1885 | Ada Veetscoph | 81b757f7
185 | Rosa Thann… | Gullwick, 1886 | Stefan Tanveyc | ce3c895d
186 | Viktor Kietz… | Belancre, 1884 | Josef Ceetsman | 985865c0
187 | Lorenz Kauss… | Gullwick, 1885 | Viktor Coustall | 51f0aaa8
188 | Berta Kietz… | Marisola, 1884 | Una Ceetsvann | e4f49009
189 | Stefan Mauss… | Gullwick, 1886 | Casper Moussceyt | 5df68905
190 | Emil Wietz… | Zelnograd, 1881 | Otto Veetsloph | 9f1e5015
191 | Tomas Koll… | Gullwick, 1883 | Davin Colveyt | cf68d8d9
192 | Zofia Schaul… | Marisola, 1886 | Emil Shoulnits | 77983165
193 | Ruben Koll… | Skarhaven, 1886 | Pavel Colreyt | a0570ff7
194 | Clara Jess… | Gullwick, 1886 | Ivo Yescovits | d4cde6d0
195 | Casper Wietz… | Gullwick, 1881 | Selma Veetscoph | 5ea4a057
196 | Nadia Jauk… | Belancre, 1882 | Tomas Youcevits | 328efdea
197 | Dora Thann… | Zelnograd, 1884 | Hugo Tanveyc | e11362f1
198 | Hugo Mauss… | Gullwick, 1885 | Otto Mausceyt | 6579c0d6
199 | Otto Kauss… | Gullwick, 1886 | Lorenz Cousthel | e9e7d14f
200 | Davin Weiss… | Skarhaven, 1884 | Bruno Veysrouph | 26401c15
201 | Anton Schwei… | Skarhaven, 1884 | Felix Shveycarn | fea246d3
202 | Pavel Jauk… | Marisola, 1883 | Ruben Youcerits | c4947d2d
203 | Lena Jess… | Marisola, 1885 | Nadia Yescovits | 3638611b
204 | Nils Kauss… | Zelnograd, 1886 | Greta Coustall | 9b18916d
205 | Milo Schaul… | Belancre, 1882 | Pavel Shoulvits | ab525f9a
206 | Frida Thann… | Skarhaven, 1883 | Viktor Thanveyc | 727daaee
207 | Dora Brann… | Skarhaven, 1884 | Vera Branoreets | 8ea95736
208 | Otto Reiff… | Zelnograd, 1883 | Felix Reypherkou | 440e746f
209 | Felix Krauth… | Gullwick, 1885 | Ruben Croutreel | 26714f03
210 | Hugo Krauth… | Belancre, 1882 | Ivo Croutveel | 19580827
211 | Felix Krauth… | Gullwick, 1885 | Selma Croutreell | 678ddc6b
212 | Emil Wietz… | Skarhaven, 1882 | Clara Veetskoph | db42b56a
213 | Greta Kauss… | Gullwick, 1883 | Dora Cousthal | 80d07fa4
214 | Clara Jell… | Marisola, 1882 | Zofia Yellshoub | 392d3003
215 | Selma Wietz… | Zelnograd, 1886 | Pavel Veetscoph | d1a30d4d
216 | Clara Brann… | Gullwick, 1886 | Lena Branoveets | 57c58f8c
217 | Selma Koll… | Zelnograd, 1883 | Ulric Collveyt | e11d35dc
218 | Selma Leith… | Zelnograd, 1886 | Petra Leytcous | 91a763be
219 | Tilda Kauss… | Skarhaven, 1886 | Vera Coustal | 7ced6343
220 | Davin Reiff… | Skarhaven, 1881 | Frida Reyffencou | da1ab777
221 | Ada Kietz… | Skarhaven, 1885 | Petra Ceetsvann | e36ce2b0
222 | Clara Kauss… | Belancre, 1881 | Una Coustal | aca8b365
223 | Rosa Mauss… | Zelnograd, 1884 | Ilse Moussleyt | a5371645
224 | Ivo Jess… | Marisola, 1882 | Lorenz Yescovits | 16c98226
225 | Bruno Thann… | Gullwick, 1886 | Rosa Tanveyl | 8811ffdc
226 | Casper Schwei… | Belancre, 1884 | Rosa Shveycann | f4de976f
227 | Nils Jell… | Skarhaven, 1883 | Zofia Yelshoub | 5c77e580
228 | Vera Krauth… | Zelnograd, 1884 | Frida Crautveell | a60ca2d5
229 | Berta Schief… | Marisola, 1881 | Vera Sheefcarl | 161416cf
230 | Vera Leith… | Skarhaven, 1885 | Una Leytcous | 470a0ae9
231 | Pavel Weiss… | Zelnograd, 1883 | Vera Veyskouff | f6289413
232 | Anton Schwei… | Skarhaven, 1882 | Emil Shveycan | d00c81cd
233 | Anton Dietz… | Gullwick, 1881 | Bruno Deetslouph | 5f58aff0
234 | Tomas Jauk… | Marisola, 1885 | Lorenz Youcevits | 76e18cac
235 | Rosa Mauss… | Marisola, 1885 | Ruben Mousceyt | a22192d8
236 | Ada Thiel… | Zelnograd, 1881 | Zofia Teelschou | 8c032b39
237 | Nils Jauk… | Marisola, 1881 | Viktor Yaucevits | 58759b2f
238 | Berta Weiss… | Zelnograd, 1884 | Nadia Veyscouff | 27a9c35b
239 | Gregor Weiss… | Zelnograd, 1884 | Davin Veyssrouph | 63923f5f
240 | Ilse Mauss… | Skarhaven, 1882 | Selma Mousleyt | e9752837
241 | Rosa Jess… | Marisola, 1886 | Frida Yescovits | dd7f60e2
242 | Casper Jess… | Zelnograd, 1882 | Tomas Yescovits | 1a821a63
243 | Vera Wietz… | Gullwick, 1885 | Hanna Veetzcoph | 4c2e54af
244 | Ivo Schaul… | Marisola, 1882 | Stefan Shoulnits | 92913066
245 | Viktor Schwei… | Belancre, 1884 | Pavel Shveycarn | 4232c450
246 | Hugo Jess… | Gullwick, 1881 | Emil Yesscowits | 6cf30d02
247 | Marta Leith… | Skarhaven, 1881 | Ulric Leythcous | c331c83c
248 | Emil Leith… | Skarhaven, 1882 | Tomas Leytnous | 4b248b88
249 | Selma Reiff… | Zelnograd, 1882 | Petra Reyffercou | 02c02dfe
250 | Nadia Kietz… | Skarhaven, 1884 | Ilse Ceetsman | 1f592487
251 | Hugo Reiff… | Gullwick, 1882 | Stefan Reyphencou | bb08397c
252 | Ulric Mauss… | Gullwick, 1885 | Ruben Moussleyt | 9a9aa04f
253 | Ruben Mauss… | Skarhaven, 1886 | Viktor Mousceyth | 5f2c5391
254 | Davin Weiss… | Gullwick, 1881 | Hugo Veyscouph | 43ba3845
255 | Zofia Jell… | Zelnograd, 1886 | Petra Yelshouc | 386937fb
256 | Viktor Reiff… | Gullwick, 1881 | Dora Reyphercou | c9d876a9
257 | Tomas Jell… | Marisola, 1885 | Vera Yellshoub | cb8dba6d
258 | Lorenz Schief… | Marisola, 1885 | Marta Sheefcarl | 3bb6836d
259 | Edda Koll… | Skarhaven, 1881 | Nils Colreyt | d8fb1183
260 | Ulric Schwei… | Skarhaven, 1883 | Hanna Schveycan | a7868925
