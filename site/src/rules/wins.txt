1: lunchbox -101 -26 81
2: lunchbox -303 24 91, rake -293 18 89
3: lunchbox -288 20 94
4: lunchbox -371 26 79
5: rake -500 32 100
6: lunchbox -410 26 99, right_shoe -500 34 90, ball -370 19 77
7: lunchbox 63 23 93, lunchbox 486 -38 86
8: lunchbox 304 -31 87
9: lunchbox -385 28 92
10: lunchbox 188 6 93, lunchbox 451 -22 96
11: lunchbox -397 21 92
12: lunchbox -15 -39 98, lunchbox -500 45 81
13: lunchbox 453 -30 92
14: lunchbox -282 -1 92
15: lunchbox 88 16 99, lunchbox 243 0 98
16: lunchbox -472 28 80
17: rake -304 9 81
18: lunchbox -217 0 98, ball -446 28 91
19: lunchbox -295 13 96, lunchbox -500 22 82
20: rake 500 -36 97
21: lunchbox 174 10 99, right_shoe 66 32 92
22: rake -500 47 98
23: lunchbox -496 34 89
24: lunchbox 170 -2 99, rake 500 -33 89, rake 500 -29 73
25: lunchbox -444 30 94
26: rake 439 -25 83, lunchbox 73 33 92
27: lunchbox -377 15 72
28: lunchbox -266 29 100, rake -37 1 98
29: lunchbox -274 -1 81
30: rake 496 -44 79, lunchbox 54 27 91
31: lunchbox 219 -10 100, right_shoe 500 -59 86
32: rake -317 29 72, lunchbox -147 11 84, lunchbox -424 41 100, rake 231 -35 87, ball -275 64 84
33: lunchbox 237 1 76
34: lunchbox -260 6 85
35: lunchbox 39 39 78
36: lunchbox -500 46 99, lunchbox -217 -4 100
37: lunchbox 250 1 85, rake 179 26 98
38: lunchbox 500 -31 91
39: rake 356 -24 96, lunchbox 441 -27 90
40: lunchbox -500 38 70
41: lunchbox 317 -5 91
42: rake 270 6 92
43: lunchbox -500 26 70
44: rake 141 -9 94, lunchbox 274 -23 100, lunchbox 175 -6 85
45: lunchbox 128 23 98
46: lunchbox 378 -23 78, lunchbox 500 -33 89
47: lunchbox -261 4 99, right_shoe -433 27 85
48: lunchbox 285 -20 98, rake 500 -42 78
49: lunchbox -239 4 97, rake -500 34 95
50: lunchbox 500 -26 95
51: lunchbox -217 25 92, lunchbox -191 28 90
52: rake -498 46 88, lunchbox -139 -1 92, lunchbox -469 45 96, lunchbox -431 37 74
53: rake 166 5 89
54: lunchbox -415 20 94, lunchbox -197 -21 98
55: rake 462 -26 93, lunchbox 366 -7 97
56: lunchbox 193 -5 98
57: lunchbox -305 12 91, rake -109 -33 82
58: rake -54 -39 85
59: lunchbox -500 35 89
60: rake 500 -33 86
61: rake -500 27 84
62: lunchbox -154 -14 97, lunchbox -410 18 90
63: lunchbox 500 -39 87
64: lunchbox 450 -35 95, rake 350 -27 86
65: lunchbox -213 -22 99
66: lunchbox -59 -33 79
67: right_shoe 500 -35 76
68: lunchbox -81 -27 98
69: lunchbox -500 28 99
70: lunchbox -297 -5 84
71: lunchbox -163 -8 87, lunchbox -425 30 94
72: rake -277 1 86
73: rake -500 29 98
74: rake -340 2 96, right_shoe -390 0 80
75: lunchbox -98 -11 88, lunchbox -268 8 100, ball -500 31 89
76: lunchbox -255 16 100, ball -500 39 79
77: lunchbox 18 41 87
78: lunchbox -500 27 98
79: lunchbox -79 -26 97, rake -153 -23 87
80: lunchbox 354 -23 80
81: lunchbox -109 -32 80
82: lunchbox 312 -10 83
83: lunchbox -189 5 97, rake -152 -5 80
84: lunchbox 315 -22 99
85: lunchbox 361 -26 74
86: lunchbox -119 -10 97, lunchbox -165 -10 82, lunchbox -196 -6 85
87: lunchbox -98 -34 96, lunchbox -500 29 78
88: lunchbox 500 -30 85
89: lunchbox -405 23 89
90: rake -435 14 93
91: rake 139 21 94
92: lunchbox 281 -8 99, lunchbox 50 29 95
93: lunchbox -351 17 95, ball -118 -26 92
94: lunchbox -500 39 92, lunchbox -125 -18 90, right_shoe -500 34 77
95: lunchbox -241 7 98, lunchbox -500 30 84
96: lunchbox 488 -29 77
97: lunchbox 41 33 99
98: lunchbox -429 23 97
99: lunchbox 63 28 98, ball 142 17 100
100: lunchbox 252 -18 97, lunchbox 184 -1 91
101: lunchbox -443 29 93, ball -415 18 90
102: rake 500 -36 97
103: lunchbox 433 -29 98
104: lunchbox 130 -7 94, lunchbox 409 -36 90
105: lunchbox 87 9 99, lunchbox 309 -24 73
106: rake 495 -44 99, ball 112 27 77
107: lunchbox -434 20 98
108: lunchbox 63 23 95, lunchbox 500 -41 75
109: lunchbox 440 -23 97
110: lunchbox -500 25 96, ball -449 14 76
111: lunchbox 328 -17 97, lunchbox 500 -27 99
112: rake 394 -39 93
113: lunchbox 110 25 100, lunchbox 98 29 95
114: rake 395 -29 100, lunchbox 310 -15 95
115: lunchbox -450 33 91
116: lunchbox -369 15 77
117: lunchbox -150 -14 75
118: rake 311 -25 94, lunchbox 405 -28 93, lunchbox 398 -22 93
119: lunchbox -442 27 79, lunchbox -233 0 100, rake -334 7 73
120: rake 500 -48 97, lunchbox 78 30 93
121: lunchbox -309 5 97
122: lunchbox 40 34 86
123: lunchbox -402 20 88, right_shoe -200 -10 84
124: lunchbox 480 -36 94
125: lunchbox -473 29 84
126: lunchbox -232 -13 95
127: lunchbox -423 36 92, lunchbox -27 -37 86
128: lunchbox -379 24 88, rake -404 25 89
129: lunchbox -476 31 92, rake -500 27 72
130: lunchbox -154 -32 98, lunchbox -318 -9 74
131: rake 500 -39 91, ball 372 -16 82
132: right_shoe -197 -8 86
133: lunchbox 500 -34 77
134: lunchbox -145 -7 96, lunchbox -500 31 100
135: rake 484 -25 90
136: lunchbox 163 -1 79, rake 322 -25 79
137: lunchbox 195 7 86
138: lunchbox -197 -23 99
139: lunchbox 468 -29 96
140: ball 389 -37 97, right_shoe 107 0 95, lunchbox 27 19 94, right_shoe 406 -26 87
141: lunchbox 358 -20 96, rake 106 19 92
142: rake -500 40 80, lunchbox -364 26 98, lunchbox -149 -8 93
143: lunchbox -314 19 92, lunchbox -194 -8 70
144: lunchbox 499 -40 88, lunchbox 473 -36 95, left_shoe 67 28 81
145: lunchbox 353 -14 93
146: rake -339 29 91, lunchbox -73 -20 93
147: lunchbox 346 -19 87
148: lunchbox 66 11 97, lunchbox 500 -31 84
149: rake 281 -9 97, lunchbox 125 24 86
150: lunchbox 138 14 91, left_shoe 80 29 91
151: lunchbox -369 14 92, right_shoe -188 -16 99
152: lunchbox 483 -29 97, lunchbox 437 -21 72
153: lunchbox 215 14 95
154: lunchbox 343 -8 89, ball 486 -22 80
155: lunchbox -440 27 84
156: lunchbox 258 -11 71
157: lunchbox -288 20 99, lunchbox -218 8 95, ball -476 32 86
158: lunchbox -411 27 94, ball -81 -32 93
159: lunchbox 306 -11 97, lunchbox 72 27 93
160: lunchbox 500 -31 96
161: lunchbox 487 -35 81
162: lunchbox -426 17 83, ball -500 26 100
163: lunchbox 411 -35 98, lunchbox 473 -38 87, lunchbox 487 -39 84
164: lunchbox 317 -41 97
165: rake 97 29 99
166: lunchbox -79 -22 97, lunchbox -500 36 99
167: ball 195 -15 98, rake 356 -31 82, lunchbox 187 -10 88, lunchbox 138 0 82, rake 442 -34 87, rake 241 -13 90
168: lunchbox -145 -18 77
169: right_shoe -408 16 85
170: lunchbox 193 8 93, ball 500 -30 87
171: ball 389 -28 100, lunchbox 331 -17 94, lunchbox 450 -25 91
172: rake 500 -39 99, ball 172 19 84
173: lunchbox -500 38 85, right_shoe -496 34 83
174: lunchbox 56 7 89, lunchbox 206 -10 83
175: lunchbox -500 37 96, ball -152 -26 76
176: lunchbox 341 -16 77
177: lunchbox 397 -21 97
178: lunchbox -63 -35 94
179: lunchbox 393 -31 83
180: lunchbox 179 -14 100
181: rake -490 34 95
182: lunchbox -333 3 98
183: lunchbox 95 10 75
184: lunchbox 365 -43 100, lunchbox 500 -46 88
185: lunchbox 490 -33 100
186: ball 240 -4 97, lunchbox 494 -31 96
187: rake 500 -32 90
188: lunchbox -29 -34 83, right_shoe -309 21 71
189: lunchbox -500 32 84
190: lunchbox -346 14 93, lunchbox -256 -7 100
191: lunchbox -500 32 91, rake -301 11 99
192: lunchbox 500 -33 88
193: lunchbox 402 -20 96
194: lunchbox 402 -26 98, rake 437 -26 81
195: lunchbox -130 0 92, lunchbox -64 -9 95, lunchbox -185 1 87
196: lunchbox 348 -22 96, lunchbox 80 20 94
197: rake -484 26 90
198: rake -387 20 100, ball -500 36 100
199: lunchbox 235 -4 99
200: lunchbox -283 8 94, lunchbox -246 2 97, rake -135 -19 96
201: lunchbox -330 12 94
202: lunchbox 399 -20 83, rake 500 -27 86
203: lunchbox 260 1 100
204: right_shoe 405 -34 83
205: rake -297 1 92
206: lunchbox -322 14 90, lunchbox -93 -23 96
207: lunchbox 328 -27 95, lunchbox 351 -26 86, lunchbox 79 9 100
208: lunchbox 225 -23 91
209: ball -500 39 98, rake -500 34 81, lunchbox -64 -15 94
210: lunchbox -89 -29 100, lunchbox -462 28 79
211: lunchbox 176 10 97, lunchbox 154 23 86
212: lunchbox 42 18 80, lunchbox 376 -30 95
213: rake -210 -11 85
214: lunchbox 466 -39 95, rake 386 -28 85
215: rake 407 -31 96, rake 351 -19 73
216: lunchbox -160 -18 98
217: lunchbox 450 -26 73
218: lunchbox -407 17 100
219: lunchbox 500 -33 92
220: lunchbox 173 -26 84
221: lunchbox -122 -19 95, rake -153 -20 98
222: rake -283 -4 94, lunchbox -254 -9 94
223: lunchbox -35 -41 100, lunchbox -32 -41 84
224: lunchbox 178 -1 84
225: lunchbox 500 -27 87
226: lunchbox 500 -32 100, right_shoe 267 2 74
227: lunchbox -121 -3 74, lunchbox -500 43 98, ball -277 12 98
228: ball -263 5 97
229: rake -407 34 94, lunchbox -161 -15 93
230: lunchbox 382 -28 83
231: rake -500 46 100, rake -484 45 96
232: lunchbox 142 0 93
233: rake 500 -39 100, rake 500 -37 83
234: lunchbox -363 27 88, lunchbox -97 -28 99
235: lunchbox -113 -25 76
236: rake 500 -48 74
237: lunchbox -221 -11 97, right_shoe -500 42 98
238: lunchbox 94 15 98, lunchbox 433 -34 89, rake 312 -16 74
239: lunchbox 238 -10 89, lunchbox 178 1 87
240: lunchbox 191 -11 86
241: rake -439 31 97
242: right_shoe 162 -1 86, lunchbox 399 -32 94, lunchbox 500 -38 100
243: lunchbox 491 -34 94, rake 109 27 85
244: rake 229 -15 100, lunchbox 434 -35 77
245: lunchbox 500 -32 89
246: lunchbox 353 -9 98, ball 500 -23 73
247: lunchbox -467 29 94, right_shoe -86 -14 100
248: lunchbox 329 -27 77
249: rake -500 42 95, right_shoe -234 -5 75
250: lunchbox 283 -6 93, ball 228 18 82
251: lunchbox -297 1 99
252: lunchbox -331 20 86
253: lunchbox 345 -7 86
254: lunchbox 387 -22 92, lunchbox 500 -29 91
255: rake -216 -12 81
256: lunchbox -500 38 100
257: lunchbox 393 -24 89, right_shoe 500 -35 98
258: lunchbox -436 30 99, lunchbox -283 5 96
259: rake -431 35 91, lunchbox -452 30 89
260: lunchbox 358 -17 91
261: lunchbox -237 -11 78
262: lunchbox -129 -23 100
263: lunchbox 384 -25 78
264: rake 500 -35 94, rake 36 33 90
265: lunchbox -493 36 89, lunchbox -240 -1 86
266: lunchbox -201 12 91, lunchbox -277 26 95
267: lunchbox 471 -29 93
268: lunchbox 37 -9 97, lunchbox 423 -46 70
269: lunchbox 480 -31 81
270: lunchbox -200 6 86, lunchbox -271 13 99, rake -166 -2 91, rake -163 -1 76, lunchbox -489 26 93
271: lunchbox -455 49 83, rake -500 49 96
272: lunchbox 325 -37 89
273: lunchbox -237 -2 84
274: lunchbox 77 10 98, lunchbox 428 -29 85
275: lunchbox 183 -2 80
276: lunchbox 500 -48 95, ball 250 -9 80
277: lunchbox -500 36 100
278: rake -399 18 96
279: lunchbox -260 5 100, lunchbox -121 -18 90
280: lunchbox 290 -26 83, lunchbox -416 31 84, lunchbox 210 -23 92, lunchbox -437 31 99
281: lunchbox -500 36 76
282: right_shoe -458 22 90
283: lunchbox 353 -25 86
284: lunchbox -340 18 80, lunchbox -170 -11 70
285: lunchbox -297 7 92, right_shoe -188 -11 71
286: lunchbox -225 18 91, lunchbox -304 25 92
287: lunchbox 343 -21 99, lunchbox 461 -28 95
288: lunchbox 397 -38 93, rake 198 -16 91, rake 104 5 95
289: lunchbox 128 27 95
290: lunchbox -214 -19 96
291: rake -135 -15 80
292: lunchbox 493 -30 88
293: lunchbox 500 -27 97
294: lunchbox -500 43 98, lunchbox -464 36 89
295: lunchbox 236 -7 99, rake 261 -6 84
296: lunchbox 500 -43 81
297: lunchbox -500 27 99
298: lunchbox -373 21 95, lunchbox -87 -20 89
299: lunchbox 69 21 81, lunchbox 115 14 91
300: lunchbox -108 -27 97, right_shoe -151 -27 78
301: lunchbox 61 26 92, rake 101 26 87
302: lunchbox 484 -41 93, rake 364 -24 98
303: lunchbox 280 -17 84
304: lunchbox 461 -40 81
305: lunchbox -87 -26 96, lunchbox -74 -30 91
306: lunchbox 376 -8 99
307: lunchbox -283 5 100, rake -163 -22 95
308: rake 413 -34 100, right_shoe 33 22 85
309: lunchbox -307 4 84
310: lunchbox 226 6 83, lunchbox 148 24 88
311: lunchbox 500 -35 99
312: lunchbox 435 -38 97, left_shoe 333 -31 99
313: lunchbox -500 29 99
314: lunchbox 237 -1 86, lunchbox 388 -14 76
315: lunchbox 500 -33 81
316: lunchbox 379 -37 94, lunchbox 500 -44 87, ball 336 -22 91
317: lunchbox -500 33 84, ball -294 -3 70
318: lunchbox 335 -29 98, rake 265 -12 82
319: lunchbox 253 1 72
320: lunchbox 244 -27 92
321: lunchbox -290 7 92
322: lunchbox 346 -9 86, rake 405 -11 70
323: lunchbox -416 19 99
324: lunchbox 290 -19 87
325: lunchbox 157 12 87
326: lunchbox -385 28 97, lunchbox -441 25 78
327: lunchbox 500 -32 91, right_shoe 301 -11 86
328: lunchbox 74 22 94, lunchbox 500 -43 86
329: lunchbox -332 3 72
330: lunchbox -328 1 95
331: rake 332 -26 94, lunchbox 240 -5 97, ball 420 -22 79
332: lunchbox -186 2 92, lunchbox -241 7 92
333: lunchbox -494 31 85
334: lunchbox -435 35 100, rake -26 -12 98, rake -477 40 98
335: lunchbox -327 21 98
336: lunchbox 417 -47 80, lunchbox 270 -34 98, ball 266 -27 95
337: lunchbox 500 -38 87, right_shoe 335 -8 75
338: lunchbox 161 19 96, lunchbox 107 33 71
339: lunchbox 487 -32 75, rake 260 -2 100
340: lunchbox 52 22 97, rake 500 -35 88
341: lunchbox 500 -32 86
342: lunchbox 500 -33 96
343: lunchbox 290 -14 98
344: lunchbox -487 38 95
345: lunchbox 177 20 93
346: lunchbox 500 -23 77, lunchbox 438 -21 83
347: lunchbox 135 7 87
348: lunchbox 457 -45 99, rake 208 -12 93, ball 202 -5 89
349: rake 416 -19 99
350: lunchbox -328 16 89, lunchbox -78 -27 93
351: lunchbox -46 -17 82, lunchbox -243 12 94, lunchbox -46 -20 77, rake -266 8 98
352: lunchbox 434 -42 82, lunchbox 373 -38 96, lunchbox 238 -14 87
353: lunchbox 286 -19 91, lunchbox 500 -45 100
354: rake 258 -3 92, lunchbox 125 28 91
355: lunchbox 500 -31 76
356: lunchbox 320 -14 100
357: lunchbox 181 9 98
358: lunchbox -210 -1 100, rake -500 32 98
359: lunchbox -114 -29 88
360: lunchbox -260 3 87
361: lunchbox -500 38 85, ball -212 -13 86
362: rake 500 -39 99, lunchbox 2 50 99
363: lunchbox 481 -31 90
364: lunchbox -424 42 99, lunchbox 266 -32 91, lunchbox 81 -11 93
365: lunchbox -345 26 74
366: lunchbox 444 -25 100, lunchbox 392 -22 96
367: lunchbox -500 32 77
368: lunchbox 263 -12 94, rake 215 0 99
369: rake 500 -48 98, rake 87 33 83
370: lunchbox -359 6 70
371: lunchbox -197 4 100, lunchbox -465 36 90
372: lunchbox 282 -11 99, lunchbox 266 0 96
373: lunchbox 141 22 88, rake 169 22 88
374: lunchbox 500 -27 89
375: lunchbox -332 19 98, rake -440 29 98
376: lunchbox 254 -24 98
377: lunchbox -467 41 100, lunchbox -466 39 70
378: rake -267 2 99, rake -500 28 85
379: lunchbox -357 24 95
380: lunchbox 201 -13 87
381: rake 388 -25 82
382: lunchbox 161 21 97, rake 195 22 92
383: lunchbox -500 48 92
384: right_shoe 500 -38 96
385: rake 500 -41 99, lunchbox 118 26 78
386: lunchbox -298 6 75
387: rake 446 -22 94
388: lunchbox -352 14 92
389: lunchbox -426 27 90
390: lunchbox -500 39 90
391: lunchbox -500 35 86
392: lunchbox 193 3 99, lunchbox 85 26 83
393: lunchbox 500 -25 80, ball 59 30 71
394: lunchbox -500 30 92
395: rake -500 34 85, rake -482 32 85
396: lunchbox -46 -32 97
397: lunchbox 281 -32 96, lunchbox -335 27 94, rake 7 -6 86
398: lunchbox 461 -26 99
399: lunchbox -185 -2 99, ball -286 13 90
400: lunchbox -89 -29 92
401: lunchbox 75 14 93
402: lunchbox -452 23 99, ball -25 -45 93
403: rake -11 6 99, lunchbox 378 -41 95, lunchbox 237 -31 86
404: lunchbox -220 5 93, rake -38 -33 99
405: rake -393 13 95
406: lunchbox 481 -32 99, ball 362 -16 99
407: rake 327 -25 88, lunchbox 195 -10 92, lunchbox 223 -6 85
408: lunchbox 335 -29 85, lunchbox -183 25 92, lunchbox -176 26 98, lunchbox 361 -28 87
409: lunchbox -272 9 96, ball -492 40 87
410: lunchbox 155 8 95, lunchbox 348 -11 99
411: lunchbox 106 2 80
412: lunchbox -73 0 90, lunchbox -469 38 98, lunchbox -304 26 95, right_shoe -274 20 91, ball -446 35 99, right_shoe -207 17 94, lunchbox -249 23 95, right_shoe -273 19 99, right_shoe -204 13 89, right_shoe -151 12 100, lunchbox -155 9 88, right_shoe -126 6 92, right_shoe -169 10 80, lunchbox -450 37 91
413: lunchbox -66 -33 88, lunchbox -500 43 90
414: rake -494 45 98, lunchbox -499 41 99
415: lunchbox 17 29 100, rake 342 -21 93
416: right_shoe 150 -7 99
417: lunchbox 214 8 100, right_shoe 500 -41 99
418: lunchbox -285 9 96, ball -500 35 95
419: lunchbox 377 -18 97
420: right_shoe -282 6 96
421: rake -500 31 88, lunchbox -500 23 71
422: lunchbox -500 30 97
423: right_shoe -287 7 83
424: rake -500 36 100
425: lunchbox -330 6 90
426: lunchbox -189 -7 99, lunchbox -235 -1 93
427: lunchbox -173 -22 98, rake -188 -26 94
428: lunchbox 322 -37 98
429: lunchbox -433 28 97, left_shoe -153 56 96
430: lunchbox -500 29 100, lunchbox -253 10 85
431: rake 424 -29 98
432: lunchbox -272 19 98, lunchbox -282 18 70
433: lunchbox 230 7 75, ball 500 -32 72
434: lunchbox 500 -44 97, lunchbox 201 10 88
435: rake -438 30 88, ball -500 31 94
436: lunchbox 288 -37 91
437: lunchbox 500 -33 86
438: lunchbox 500 -33 75
439: rake 500 -32 74
440: lunchbox -81 -28 75, ball -500 41 72
441: lunchbox 275 -1 98
442: lunchbox -173 -20 90, ball -15 -40 100
443: rake 240 9 82
444: rake 407 -31 93, rake 414 -31 98
445: lunchbox -411 18 80
446: rake 127 18 96, lunchbox 442 -31 91
447: lunchbox -241 -8 95
448: lunchbox -379 39 83, lunchbox -341 34 98, lunchbox 306 -35 99, lunchbox 298 -26 91, right_shoe 349 -34 83
449: lunchbox -308 5 73
450: lunchbox -428 13 94
451: lunchbox -61 -31 96
452: rake -257 -1 78
453: lunchbox -500 37 100, ball 326 -65 88
454: lunchbox -178 1 72, lunchbox -500 32 81, lunchbox -53 -23 96
455: lunchbox 261 -3 93, rake 204 11 77
456: lunchbox -500 40 80
457: lunchbox -485 31 99
458: lunchbox 258 -6 96
459: lunchbox -441 25 97, lunchbox -16 -30 95
460: lunchbox 321 -38 98, lunchbox 54 -13 97, lunchbox 286 -34 91
461: lunchbox 255 0 97, lunchbox 207 15 87
462: lunchbox 131 17 90, rake 142 18 99
463: lunchbox 211 -41 91, lunchbox 204 -42 88
464: rake 500 -39 93, lunchbox 317 -14 100
465: lunchbox 219 10 97, right_shoe 217 12 72
466: lunchbox 500 -35 79
467: lunchbox 462 -20 83
468: lunchbox 103 -3 98, lunchbox 362 -31 92, right_shoe 309 -28 100, lunchbox 65 4 70
469: rake 500 -32 84
470: lunchbox -500 30 95
471: lunchbox -500 31 98
472: lunchbox 179 -28 95, lunchbox 379 -40 79
473: rake 227 9 100
474: lunchbox -500 33 91, lunchbox -102 -14 94
475: lunchbox -500 42 92, ball -390 22 86
476: lunchbox 33 20 98, rake 223 -14 94, rake 285 -14 70
477: lunchbox -321 6 76
478: lunchbox 247 9 91
479: lunchbox -241 9 90, lunchbox -155 -7 81, ball -375 23 97
480: lunchbox 163 -7 95, rake 234 -18 89
481: rake 243 2 97
482: lunchbox -272 3 73
483: lunchbox -500 35 96
484: lunchbox 500 -38 92
485: lunchbox 66 22 93, right_shoe 500 -35 96
486: rake 389 -22 95, lunchbox 184 4 92, ball 275 -1 80
487: lunchbox 500 -38 90, lunchbox 388 -18 70
488: lunchbox -27 -33 96, ball -57 -33 93
489: lunchbox -414 24 95
490: lunchbox 164 17 98, rake 240 13 91
491: lunchbox 445 -28 97
492: lunchbox 462 -33 86, lunchbox 132 15 94
493: lunchbox -273 -3 79
494: lunchbox 295 -31 86
495: lunchbox -275 -2 87
496: lunchbox 217 -21 100
497: lunchbox 500 -36 98
498: lunchbox -359 18 94, right_shoe -378 22 91
499: lunchbox -134 -20 87, lunchbox -273 6 80
500: lunchbox 307 -14 98, rake 70 29 99
501: rake -228 -3 96
502: lunchbox 500 -28 96
503: lunchbox -380 32 82
504: lunchbox -359 22 93, lunchbox -500 29 74
505: right_shoe 200 15 87
506: rake 389 -25 100, rake 306 -9 78
507: lunchbox 51 18 99, lunchbox 459 -36 85, ball 233 -5 72
508: lunchbox -500 45 98, lunchbox 184 -58 71
509: lunchbox -500 37 96
510: lunchbox -500 29 76, lunchbox -500 32 92
511: rake -500 39 94, lunchbox -500 36 91, rake -107 -23 99
512: lunchbox -377 36 81, lunchbox -179 15 100, lunchbox -172 50 100
513: rake -188 -23 91
514: rake 500 -35 94, lunchbox 483 -27 91
515: rake 262 -7 86, lunchbox 307 -10 82, lunchbox 146 16 97
516: lunchbox -495 38 97, lunchbox -292 17 83
517: lunchbox 449 -30 78, right_shoe 280 5 85
518: lunchbox -500 22 96
519: lunchbox -189 -20 86
520: rake -500 35 99, ball -141 -12 89
521: lunchbox -138 -22 85
522: rake -500 26 70, lunchbox -119 -5 98, lunchbox -436 30 93, right_shoe -311 20 86
523: lunchbox -152 6 90, lunchbox -193 10 93
524: rake -500 49 100, right_shoe -130 -20 75
525: lunchbox 500 -27 85
526: lunchbox -332 9 85, lunchbox -132 -18 95
527: lunchbox 314 -38 87
528: lunchbox 234 -36 92, lunchbox 425 -50 90, ball 290 -35 84
529: rake 28 38 82
530: lunchbox -156 -17 94, ball -355 23 80
531: lunchbox 347 -16 91, rake 138 17 97
532: rake 355 -28 96, lunchbox 500 -36 88
533: lunchbox 121 21 86, ball 452 -37 76
534: ball 500 -37 87, rake 500 -41 96, lunchbox 500 -32 70
535: lunchbox -238 -12 71
536: lunchbox -414 25 93, rake -295 1 75
537: lunchbox -32 -38 80
538: lunchbox 500 -23 92
539: lunchbox 319 -26 81
540: lunchbox -25 -30 99, lunchbox -277 6 99
541: lunchbox 240 2 99, ball 500 -34 88
542: lunchbox 397 -38 94
543: lunchbox 294 -23 97, lunchbox 183 -6 97
544: rake 500 -39 97, right_shoe 84 24 89
545: rake 396 -27 100, lunchbox 182 20 96
546: lunchbox -500 29 91
547: lunchbox -186 -9 94, ball -187 -14 96
548: lunchbox 250 -18 90
549: lunchbox 500 -29 99
550: lunchbox 449 -25 98
551: lunchbox 78 13 90, rake 480 -35 96
552: lunchbox 374 -24 98, rake 124 16 81
553: lunchbox 165 17 71
554: lunchbox 472 -36 93, lunchbox 5 32 76
555: lunchbox 89 9 94, rake 108 14 74
556: lunchbox 296 -25 89
557: lunchbox -12 -44 91
558: lunchbox -291 0 100, lunchbox -103 -32 100
559: lunchbox 301 -17 100, lunchbox 280 -7 98
560: rake 333 -25 96
561: lunchbox -295 10 92
562: rake -419 19 93, lunchbox -500 27 100
563: lunchbox -255 24 95, right_shoe -119 -9 87
564: rake 419 -40 95, ball 500 -42 93
565: lunchbox 500 -29 94
566: lunchbox 242 -4 84, rake 197 9 80
567: lunchbox 272 -4 87, ball 53 43 85
568: lunchbox 334 -32 96, lunchbox 277 -21 93
569: lunchbox 283 8 99
570: lunchbox -500 28 89, lunchbox -282 -8 84
571: lunchbox 134 5 98, lunchbox 356 -19 86
572: lunchbox 296 -21 79
573: rake 339 -13 94, rake 229 23 88
574: lunchbox -39 -42 81
575: lunchbox 35 10 87, lunchbox 491 -31 97, lunchbox 354 -19 75
576: lunchbox 85 -5 91
577: rake -161 -22 95
578: rake -500 29 81
579: right_shoe 500 -31 92, rake 500 -34 87
580: lunchbox 500 -47 95, rake 204 4 73
581: lunchbox -500 39 90
582: lunchbox 315 -12 86, lunchbox 487 -27 90
583: lunchbox 377 -28 77
584: lunchbox -178 -15 73
585: lunchbox -500 34 99
586: lunchbox 318 -9 84, lunchbox 96 34 100
587: rake 387 -22 99, right_shoe 112 21 99
588: lunchbox -382 34 96, lunchbox -166 8 99
589: rake 245 8 78
590: lunchbox -274 13 85, lunchbox -164 -17 90
591: lunchbox -191 -15 96, ball -471 24 84
592: lunchbox 167 -12 84, right_shoe -339 64 89
593: lunchbox 500 -33 86
594: lunchbox 239 -3 93, lunchbox 412 -24 75
595: rake -500 29 93
596: lunchbox 116 1 100
597: rake 500 -37 99
598: lunchbox 461 -24 94, ball 500 -27 80
599: lunchbox -416 23 81
600: rake 186 -15 85, rake 85 2 95, lunchbox 111 2 94, rake 25 14 97, ball 296 -21 90
601: lunchbox -500 30 78
602: lunchbox 500 -24 100
603: lunchbox -382 23 99
604: rake 407 -28 95, rake 500 -30 91
605: lunchbox 428 -25 81
606: lunchbox 109 29 98, lunchbox 125 30 82
607: lunchbox -490 28 100, right_shoe -500 27 70
608: rake -500 51 99, ball -357 23 100
609: lunchbox -105 -4 85, right_shoe -85 -12 75
610: rake 477 -28 100, lunchbox 292 -11 94, lunchbox 172 4 76
611: lunchbox -500 35 99
612: lunchbox 285 -8 85
613: lunchbox 106 28 80, ball 114 30 90
614: rake 212 -3 97, lunchbox 208 2 95, ball 488 -32 81
615: rake 500 -37 99, ball 448 -31 90
616: lunchbox 300 -18 99
617: lunchbox -393 19 100
618: lunchbox 172 6 95, lunchbox 465 -20 86
619: lunchbox -231 4 90
620: lunchbox 45 14 91, lunchbox 410 -29 97, lunchbox 69 15 89, rake 256 -11 95
621: lunchbox 107 14 96
622: lunchbox 365 -13 93, ball 93 36 100
623: lunchbox 385 -29 89, rake 494 -33 82
624: lunchbox 237 -24 98, lunchbox 252 -16 82
625: lunchbox -93 -37 92
626: lunchbox -286 8 100, rake -500 38 100
627: lunchbox -386 17 100
628: lunchbox 100 3 97, lunchbox 218 -11 86, lunchbox 358 -24 77
629: lunchbox 402 -39 99, lunchbox -300 35 98, lunchbox 316 -24 95
630: lunchbox 253 0 87, lunchbox 323 0 78
631: lunchbox 233 -1 70, rake 500 -34 91
632: lunchbox 74 -11 84, right_shoe -202 53 95
633: rake -473 34 100
634: lunchbox -416 37 90, rake -94 -22 85
635: lunchbox -500 37 89
636: rake 500 -29 82
637: lunchbox 428 -31 100
638: lunchbox 435 -24 94, rake 212 18 99
639: lunchbox -366 23 89, lunchbox -280 9 91, rake -329 10 79
640: lunchbox 93 -14 96, lunchbox -245 21 98
641: lunchbox 396 -18 99
642: lunchbox -463 31 97, lunchbox -497 28 95, left_shoe 31 -29 70
643: lunchbox 500 -29 100
644: rake 409 -29 94, lunchbox 187 6 98
645: rake 206 7 86, right_shoe 25 40 76
646: lunchbox -181 -14 71
647: lunchbox 278 -7 100
648: lunchbox 239 -13 89, ball 458 -34 93
649: lunchbox 341 -20 86, ball 131 25 84
650: lunchbox -500 39 91, lunchbox -119 -16 94, lunchbox -144 -15 98
651: lunchbox 322 -23 92, lunchbox 117 0 87
652: lunchbox 135 12 89, ball 101 24 71
653: rake -412 23 93, rake -276 -7 78
654: rake 500 -32 98, lunchbox 482 -30 93
655: lunchbox 137 8 89, lunchbox 121 13 81
656: lunchbox 317 -26 95, ball 93 31 71
657: lunchbox -500 30 95
658: lunchbox -271 15 91, lunchbox -500 37 79
659: rake 476 -29 93
660: lunchbox 109 -18 80, rake 79 -19 97
661: lunchbox -500 36 97
662: rake 390 -27 98, lunchbox 500 -32 87
663: lunchbox 68 15 89, rake 124 9 86
664: lunchbox -269 8 70
665: lunchbox 500 -34 96
666: lunchbox 500 -30 90, lunchbox 42 41 81
667: rake 144 -7 99, rake 186 -15 84, lunchbox 297 -21 100, lunchbox 44 12 97, right_shoe 174 -7 72
668: rake 370 -28 99, rake 462 -32 90
669: lunchbox 270 10 98
670: rake 500 -33 88
671: lunchbox 49 18 97, lunchbox 202 -3 84
672: lunchbox -249 -2 75
673: lunchbox 500 -30 86
674: lunchbox -312 5 97, rake -345 3 82
675: lunchbox 310 -19 100, lunchbox 500 -36 75
676: lunchbox 100 -21 99
677: lunchbox -40 -40 86
678: lunchbox 346 -9 99, ball 380 -13 96
679: lunchbox -500 35 94
680: lunchbox -354 20 98
681: lunchbox 500 -31 98
682: lunchbox 208 13 96, right_shoe 418 -27 76
683: rake 341 -23 93, lunchbox 273 -12 82, lunchbox 333 -15 78
684: rake -500 39 80
685: lunchbox -347 20 94
686: lunchbox 163 16 97, ball 381 -17 96
687: lunchbox 238 -9 76
688: lunchbox 500 -43 100, ball 382 -29 94
689: lunchbox 108 20 91
690: lunchbox 252 -6 96, lunchbox 314 -14 72
691: lunchbox -239 -4 99
692: lunchbox -358 27 89, lunchbox -114 0 94, ball -465 31 93
693: lunchbox -169 -29 98
694: rake -396 26 95, lunchbox -429 28 91, left_shoe -158 -14 91
695: lunchbox 304 -17 97
696: lunchbox -237 3 81, ball -401 28 99
697: lunchbox 232 2 97
698: lunchbox 68 15 95, lunchbox 500 -34 85, ball 500 -31 81
699: lunchbox -129 -26 94
700: rake 500 -35 89
701: lunchbox 178 11 99
702: lunchbox 223 -1 100
703: lunchbox 402 -23 99
704: lunchbox 408 -29 100, lunchbox -144 22 90, rake 243 -19 94, lunchbox 494 -37 95, rake 256 -11 97
705: lunchbox 334 -10 98
706: lunchbox 159 19 91, ball 140 27 89
707: rake -471 42 96, lunchbox -496 40 82
708: rake -489 45 94, rake -424 38 89
709: rake 482 -27 100
710: lunchbox -306 4 83
711: lunchbox -333 33 100, lunchbox -202 21 97
712: lunchbox 500 -32 84
713: rake 158 16 93
714: lunchbox -81 -25 94, lunchbox -175 -11 93
715: lunchbox 222 0 85, ball 500 -42 98
716: lunchbox -143 1 89
717: lunchbox 500 -36 91, ball 109 20 90
718: lunchbox 260 1 88, lunchbox 500 -33 96
719: lunchbox 264 -1 85
720: lunchbox -290 22 97, rake -174 -6 70
721: lunchbox -500 35 97
722: rake -500 27 99
723: lunchbox -275 11 83
724: ball 462 -33 95, lunchbox 500 -39 98, lunchbox 347 -20 83
725: rake 500 -33 95, ball 310 -5 80
726: rake 242 -14 94, lunchbox 240 -5 93, rake 208 4 96
727: lunchbox -183 3 98, ball -272 10 85
728: lunchbox -211 22 80, lunchbox 329 -38 93
729: lunchbox 500 -32 87
730: lunchbox 61 27 100, lunchbox 500 -36 76
731: lunchbox -242 -7 76
732: lunchbox 67 17 83
733: lunchbox 329 -11 95, lunchbox 339 -4 72
734: lunchbox -182 -19 89, rake -175 -21 97
735: lunchbox 344 -21 76
736: lunchbox 359 -18 93
737: lunchbox 256 -2 88, ball 295 -2 89
738: lunchbox 189 6 78
739: lunchbox -124 -18 86, lunchbox -321 9 96
740: lunchbox -248 17 98, ball -448 40 99
741: lunchbox -500 30 99
742: lunchbox 166 23 90, ball 459 -18 76
743: lunchbox 459 -36 100, lunchbox 85 11 91
744: lunchbox 222 -14 94, lunchbox 500 -43 82, ball 304 -20 84
745: lunchbox -500 34 91
746: lunchbox 460 -22 92, ball 147 24 87
747: lunchbox 500 -33 84
748: lunchbox -500 34 98, lunchbox -238 -1 77
749: lunchbox -500 31 88
750: lunchbox -500 22 95
751: lunchbox -129 -21 94
752: lunchbox -476 31 77
753: lunchbox -392 22 100
754: lunchbox -500 30 96, lunchbox -293 2 83
755: rake 457 -36 85
756: lunchbox 212 -15 97, lunchbox -243 40 80
757: lunchbox 187 8 85, rake 152 15 96
758: lunchbox 67 35 99, lunchbox 431 -36 78
759: lunchbox -452 33 96, lunchbox -151 9 94
760: lunchbox 307 -19 97, ball 500 -40 78
761: lunchbox 500 -28 76
762: lunchbox 388 -17 100, lunchbox 500 -21 92
763: lunchbox -500 27 98, rake -176 -15 87
764: rake 400 -36 97, rake 344 -28 100
765: rake -298 -1 99
766: lunchbox 313 -2 82, ball 500 -30 86
767: lunchbox 350 -15 95
768: lunchbox -274 6 97, rake -180 -11 71
769: lunchbox 500 -30 83
770: lunchbox -207 4 100
771: lunchbox 500 -29 86, lunchbox 183 12 77
772: rake 500 -46 97, right_shoe 500 -40 80
773: lunchbox -476 28 94
774: lunchbox 47 27 91, lunchbox 485 -33 99
775: lunchbox -98 -35 92
776: rake -224 38 92, lunchbox 114 -4 96, lunchbox 236 -16 99
777: lunchbox 150 16 91, lunchbox 304 -1 72
778: lunchbox 305 -36 100, lunchbox -357 23 89
779: lunchbox -107 -30 98
780: lunchbox 230 -33 82, lunchbox -432 34 70, lunchbox 79 -15 95, rake 219 -26 87, rake 95 -19 94, lunchbox 106 -20 91, rake 245 -29 99, lunchbox 369 -36 89
781: lunchbox 380 -21 90, lunchbox 94 23 89
782: lunchbox 147 20 96, right_shoe 137 26 85
783: lunchbox 265 -3 84, rake 340 -10 75
784: lunchbox 500 -35 97
785: lunchbox 500 -35 98
786: lunchbox -224 0 97, lunchbox -441 36 71
787: lunchbox -169 -24 99
788: lunchbox 376 -22 86, rake 383 -23 84
789: lunchbox -500 45 98, ball -338 17 89
790: lunchbox -118 -11 88, lunchbox -323 11 99
791: lunchbox -93 -21 76
792: lunchbox -500 29 96, ball -500 24 70
793: lunchbox -500 36 95, ball -500 28 72
794: lunchbox 177 12 80, rake 165 20 96
795: lunchbox -500 27 94
796: lunchbox -103 -20 97, ball -276 5 96
797: rake 500 -31 91
798: lunchbox 500 -34 93
799: lunchbox 254 -25 96, lunchbox 222 -25 96
800: lunchbox 122 8 88
801: lunchbox 482 -35 86
802: rake -405 22 96
803: lunchbox -247 14 100
804: lunchbox -500 37 89, lunchbox -99 -28 77
805: lunchbox -482 31 96
806: lunchbox -500 32 98, lunchbox -311 10 89
807: lunchbox 61 24 100, lunchbox 221 -2 88
808: lunchbox 126 0 96, lunchbox 365 -31 81
809: lunchbox 103 24 84
810: lunchbox 500 -25 91
811: lunchbox 500 -36 84
812: lunchbox 302 -25 92, lunchbox 469 -35 100, right_shoe 408 -33 88
813: lunchbox 461 -30 97
814: lunchbox 290 -18 86
815: lunchbox 72 -28 90, lunchbox -129 4 82, lunchbox 194 -39 87, lunchbox -484 44 94, rake -333 65 90
816: lunchbox -189 -1 98, lunchbox -79 -29 99
817: lunchbox -154 -29 86
818: lunchbox 196 2 95, lunchbox 421 -21 99
819: lunchbox 461 -33 85
820: lunchbox 90 1 97
821: lunchbox -324 16 100
822: lunchbox 493 -33 94, lunchbox 31 23 86
823: rake 500 -29 92
824: lunchbox 382 -34 100, lunchbox 320 -25 92, lunchbox -342 28 93, rake 393 -28 95
825: lunchbox -429 24 96
826: lunchbox -139 -24 82, right_shoe -196 -17 100
827: rake 377 -30 95, lunchbox 412 -28 80
828: right_shoe -500 37 84
829: lunchbox 239 2 87, rake 82 38 97
830: lunchbox 188 3 79, lunchbox 448 -30 97
831: rake 481 -28 97
832: lunchbox -232 -1 95, right_shoe -490 39 84
833: lunchbox -486 34 92
834: lunchbox 251 7 88
835: lunchbox -500 42 98, rake -376 20 86
836: lunchbox -477 31 86
837: rake -500 35 99, right_shoe -229 -5 97
838: lunchbox 28 30 83, ball 49 25 80
839: lunchbox -269 -5 93
840: lunchbox 232 -12 98, ball 104 17 83
841: lunchbox 173 16 97
842: lunchbox -257 5 100, lunchbox -137 -14 82
843: lunchbox -475 29 79
844: lunchbox -282 29 91, lunchbox 234 -61 84
845: lunchbox 500 -40 98
846: rake 325 -15 97, lunchbox 460 -28 84
847: lunchbox -313 9 88
848: lunchbox -342 14 93
849: right_shoe -500 42 87
850: rake -500 36 100
851: lunchbox 436 -39 90, lunchbox 157 0 99, ball 500 -41 92
852: lunchbox -199 2 90
853: lunchbox 500 -36 82
854: lunchbox -482 30 92, lunchbox -120 -5 89, rake -500 34 84
855: lunchbox -500 38 94, rake -315 0 82
856: rake 279 -20 97, lunchbox 451 -32 99, right_shoe 500 -35 100
857: lunchbox 500 -33 86
858: lunchbox 417 -21 88, rake 180 20 97
859: lunchbox 500 -45 83, lunchbox 458 -41 88
860: lunchbox 330 -18 95, rake 275 -8 75
861: lunchbox -500 44 83, rake -198 -14 85
862: lunchbox 256 -1 83
863: lunchbox -79 -17 98, lunchbox 94 -41 90
864: lunchbox 451 -37 90, lunchbox 449 -35 90, rake 402 -27 90
865: lunchbox -421 29 97
866: lunchbox 342 -14 87, ball 326 -5 74
867: lunchbox -500 36 86
868: right_shoe 500 -38 98
869: rake 411 -21 90
870: lunchbox 239 1 99
871: lunchbox 119 19 86, lunchbox 35 30 93
872: lunchbox -170 -10 93, ball -234 -2 98
873: lunchbox -159 -10 94
874: lunchbox 496 -30 88, rake 407 -19 80
875: lunchbox 500 -32 89, ball 356 -17 93
876: lunchbox 246 -34 95, lunchbox -144 14 88, lunchbox -271 29 95, lunchbox 255 -35 95, lunchbox 180 -25 92, lunchbox 58 -12 78, lunchbox 231 -27 83, rake 105 -30 89
877: lunchbox 500 -31 82
878: right_shoe -345 23 96, lunchbox -367 20 97, lunchbox -226 2 91
879: lunchbox 500 -39 80, lunchbox 500 -34 92, ball 220 11 84
880: lunchbox 500 -30 97
881: lunchbox 393 -23 71
882: lunchbox 333 -9 75, right_shoe 215 28 79
883: lunchbox -500 34 96, lunchbox -156 -9 80
884: rake 239 5 90
885: rake 363 -10 86
886: lunchbox -272 2 78
887: lunchbox 472 -30 91, ball 233 -7 89
888: lunchbox 325 -17 96, rake 212 5 76
889: lunchbox 293 -8 82, ball 391 -17 96
890: rake -500 32 90, lunchbox -237 9 95, lunchbox -423 28 100
891: lunchbox -179 -2 94, lunchbox -94 -14 89
892: lunchbox 363 -32 81
893: rake -500 35 100
894: ball 500 -33 100, lunchbox 266 0 94
895: lunchbox 339 -19 100, ball 100 22 74
896: lunchbox 178 8 89, ball 486 -40 84
897: lunchbox -100 -28 85
898: lunchbox -277 -3 91, ball -479 32 77
899: lunchbox -98 -33 83
900: rake 160 -18 98, rake -393 31 70, lunchbox 328 -32 92, lunchbox -162 51 75
901: lunchbox -500 30 92
902: lunchbox -500 30 100, lunchbox 78 -27 73
903: lunchbox -500 46 93, ball -219 -8 97
904: lunchbox 357 -24 80
905: lunchbox -314 15 91, lunchbox -151 -9 94
906: lunchbox -455 23 90, lunchbox -93 -25 73
907: lunchbox 345 -24 87, lunchbox 500 -37 94
908: lunchbox 500 -32 83
909: rake 386 -18 100
910: lunchbox -217 -15 74, rake -500 28 79
911: lunchbox 394 -23 96, ball 488 -34 92
912: lunchbox -500 37 96
913: lunchbox -500 35 90
914: lunchbox -500 29 93, rake -144 -32 85
915: lunchbox -139 16 98, lunchbox 125 -18 93, lunchbox -250 27 88, lunchbox -267 27 78, lunchbox -371 38 91
916: lunchbox -337 21 95
917: lunchbox -172 -17 96
918: lunchbox 500 -23 83
919: rake -277 -1 75
920: rake 414 -26 75
921: lunchbox -310 4 86
922: lunchbox 415 -32 93, lunchbox 332 -19 100, right_shoe 67 15 95
923: lunchbox -52 -34 93
924: lunchbox 189 -13 98, lunchbox 379 -32 83, rake 358 -26 92, lunchbox -138 35 93
925: lunchbox -436 29 100
926: rake -500 29 96
927: lunchbox 87 8 81
928: lunchbox 436 -30 100, ball 384 -63 83, lunchbox 428 -24 85
929: lunchbox 500 -36 93
930: lunchbox -438 23 96, lunchbox -500 25 92
931: lunchbox 24 28 97, rake 406 -19 91
932: lunchbox 234 -4 94
933: rake 199 14 90
934: lunchbox -289 26 84, lunchbox -204 14 96
935: lunchbox -173 -6 98, ball -477 23 72
936: lunchbox 82 19 98, rake 204 5 81
937: lunchbox -412 24 99
938: lunchbox 385 -38 88
939: lunchbox -500 35 77, rake -500 33 97
940: lunchbox -53 -16 91, lunchbox -314 36 88
941: rake 481 -29 88
942: lunchbox -147 -15 99, lunchbox -138 -16 99, lunchbox -312 2 88
943: lunchbox -402 23 92
944: lunchbox 91 18 93
945: lunchbox -398 23 98, lunchbox -11 -44 78
946: rake -44 -35 97
947: lunchbox -208 -6 88, rake -311 8 79
948: lunchbox 188 9 96
949: rake 297 -2 94
950: lunchbox 155 -4 93, lunchbox 53 15 99, right_shoe 318 -24 91
951: lunchbox 355 -17 90, rake 500 -29 78
952: lunchbox 238 -16 97, lunchbox 500 -38 79
953: lunchbox -500 25 73
954: lunchbox 216 7 100
955: lunchbox -139 -15 79, lunchbox -163 -17 80
956: lunchbox 220 -7 95, rake 468 -35 97
957: rake 331 -12 74
958: lunchbox -421 24 90, rake -496 32 92
959: lunchbox -59 -39 100
960: lunchbox 313 -11 82, lunchbox 229 -2 98
961: lunchbox -249 3 80, lunchbox -495 26 82
962: lunchbox 496 -44 88, rake 447 -38 82
963: lunchbox 356 -21 99, right_shoe 500 -35 89
964: lunchbox 115 11 93, ball 419 -41 91
965: lunchbox -427 26 97
966: lunchbox -186 -8 90, rake -500 31 92
967: lunchbox 460 -29 90, ball 473 -27 100
968: right_shoe -195 19 96, lunchbox -294 25 96
969: lunchbox -343 6 81
970: lunchbox 370 -17 86, lunchbox 16 39 94
971: ball 500 -37 96, lunchbox 500 -37 98, left_shoe 367 -17 72
972: lunchbox -500 39 74, lunchbox -323 15 96
973: lunchbox -308 14 96, right_shoe -132 -13 86
974: lunchbox 180 5 85
975: rake 492 -35 97, rake 500 -32 90
976: lunchbox -281 11 88, lunchbox -500 40 73
977: lunchbox 407 -23 82, ball 183 16 94
978: lunchbox 319 -25 99
979: ball -500 39 93
980: lunchbox 170 -19 84
981: lunchbox 16 44 81
982: lunchbox 436 -32 82
983: lunchbox 321 -23 97, lunchbox 107 9 97
984: lunchbox 156 0 96, lunchbox 222 -5 94
985: lunchbox 483 -26 77
986: lunchbox 218 8 90, rake 75 38 74
987: lunchbox 500 -35 98
988: rake 474 -32 92, rake 40 25 82
989: lunchbox 487 -34 93
990: lunchbox 275 -11 95, lunchbox 300 -9 90
991: lunchbox -21 -38 90, lunchbox -59 -35 86
992: rake 169 6 96, rake 169 12 98
993: lunchbox -459 28 98
994: lunchbox 223 -1 92, lunchbox 500 -29 79
995: lunchbox 76 5 87
996: lunchbox -137 15 95, lunchbox 343 -42 89, rake 243 -38 93
997: rake -257 10 99, lunchbox -84 -30 84
998: rake 399 -29 81, lunchbox 275 -14 95, rake 486 -39 85
999: lunchbox 72 9 93, lunchbox 183 -5 97
