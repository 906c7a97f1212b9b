1 Fibber’s Ditch | 1 to 6 | 2 3 1 2 | crow>tree 3, tree=3 1, sheep=0 2
2 Honest Hollow | 1 to 5 | 4 2 3 1 | tree>crow 3, crow=4 2, cloud>sheep 6
3 Shepherd’s Leap | 1 to 8 | 3 2 4 1 | crow>tree 1, cloud>sheep 5, sheep=3 4, crow=tree 6, cloud=1 2
4 Oddment Gully | 1 to 9 | 2 5 3 3 | sheep=cloud 5, crow-odd 1, sheep>tree 4, tree-odd 2, tree=4 6
5 Boaster’s Gap | 1 to 7 | 1 3 2 2 | cloud=3 2, crow>tree 5, nose>2 4, sheep=2 1
6 Modesty Gorge | 1 to 10 | 4 2 0 3 | nose<7 4, sheep=0 1, tree>cloud 5, nose>4 6
7 Evens and Odds | 1 to 12 | 2 4 5 1 | nose-even 4, nose-odd 2, tree>sheep 3, sheep-odd 7, cloud=2 5
8 Vanity Canyon | 1 to 14 | 3 3 1 4 | nose<9 7, nose-even 2, crow=tree 4, nose>3 3, nose-odd 1, sheep>cloud 5
9 Echo Chasm | 1 to 9 | 2 3 4 2 | said-lie 4, crow>tree 7, sheep=4 2, said-truth 6
10 Gossip Gulch | 1 to 12 | 5 1 3 2 | said-crow 2, crow=4 6, tree>cloud 7, said-sheep 1, sheep-odd 3
11 Pedant’s Drop | 1 to 10 | 0 4 2 5 | said-lie 4, nose>4 2, said-nose 3, crow=0 1, nose-odd 5
12 The Confessional | 1 to 15 | 3 5 5 2 | said-truth 1, said-tree 7, said-lie 3, tree=sheep 4, nose<11 5, nose-even 1
13 Scarecrow Pass | 1 to 9 | 3 2 1 2 | crow>tree 2, sheep=3! 6, crow=2 3, tree=cloud 1
14 Hullabaloo Hole | 1 to 12 | 4 3 2 1 | crow>tree! 7, crow-odd! 5, crow=sheep 1, crow=3 3, cloud>sheep 2
15 Last Crow Cleft | 1 to 12 | 2 4 3 3 | crow=0 1, sheep>tree! 6, nose-even! 7, crow=1 7, said-crow 7, nose<9 5
16 Uproar Rift | 1 to 16 | 5 3 4 2 | crow>sheep! 6, crow=tree 1, said-lie! 6, crow-odd 5, nose>3 6, said-truth! 1
17 Moonshine Gap | 1 to 15 | 1 5 2 4 | nose-odd 5, said-nose 3, crow=0! 5, said-truth 2, cloud>tree 3, nose<10 7
18 The Little White Crack | 1 to 6 | 4 4 5 0 | nose-even 8, nose>4 8, said-lie 1, crow=tree! 7, said-cloud 2, cloud=0 8
19 The Tangled Web | 1 to 16 | 3 2 3 5 | crow=sheep 3, nose<11! 6, said-truth 2, nose-odd 5, said-sheep 3, nose>9 1, tree>crow! 1
20 The Whopper | 1 to 18 | 5 4 3 3 | crow>tree! 1, crow-odd 2, said-lie 3, nose-even! 3, said-nose 5, nose<13 6, crow=cloud 1
21 Showman’s Gorge | 1 to 20 | 5 5 4 1 | nose-odd 5, said-cloud 7, said-truth 5, nose<12 3, crow>tree 2, cloud-odd 7
22 Donkey’s Leap | 1 to 17 | 3 5 1 3 | said-crow 7, nose-odd 6, nose<10! 2, tree>sheep 7, said-lie! 5, crow=sheep 1
23 Angler’s Gully | 1 to 18 | 5 4 1 2 | crow=tree 8, said-lie 8, nose-odd 6, sheep-odd 8, nose<6! 2, said-crow 5
24 Flatterer’s Chasm | 1 to 18 | 5 4 5 5 | said-lie 2, crow=tree! 7, sheep-odd 4, nose-odd! 4, said-nose 5, nose>3 3
25 Swindler’s Drop | 1 to 14 | 2 1 1 1 | nose-even 8, said-nose 3, crow>cloud! 3, nose>6 3, said-lie 5, sheep-odd 6
26 Fox’s Rift | 1 to 16 | 3 3 2 1 | nose-even 7, said-truth! 1, said-sheep 6, sheep>cloud! 6, nose<3 4, crow>cloud 5
27 Cat’s Folly | 1 to 20 | 3 4 4 3 | crow>tree! 1, said-crow! 7, said-lie 7, nose-odd 2, nose<7 2, cloud>tree 6
28 Truant’s Gorge | 1 to 17 | 5 5 5 2 | crow>sheep 5, nose-even! 1, said-lie! 5, tree>sheep 2, said-nose 2, nose>10 3
29 Showman’s Leap | 1 to 20 | 2 4 4 1 | said-lie 4, nose>8 6, said-tree 4, tree=3 5, crow=sheep 6, nose-even! 4
30 Donkey’s Gully | 1 to 16 | 2 5 3 5 | sheep=5 1, nose-even 1, crow=cloud 5, said-nose 7, said-lie! 4, nose<3 5
31 Angler’s Chasm | 1 to 18 | 3 1 4 1 | crow>sheep! 7, said-crow 4, tree=3! 1, nose<11 3, said-lie 2, nose-even 5
32 Flatterer’s Drop | 1 to 15 | 5 5 3 5 | nose<12! 3, sheep=4 6, crow-odd 7, said-truth! 6, nose-even 7, said-sheep 3
33 Swindler’s Rift | 1 to 14 | 5 2 1 5 | cloud>sheep 1, said-crow 2, nose-odd! 1, said-lie 5, nose>3 6, crow-odd! 4
34 Fox’s Folly | 1 to 15 | 3 4 5 5 | crow=tree 1, said-truth! 3, nose<12! 3, sheep>tree 6, said-nose! 5, nose-even! 5
35 Cat’s Gorge | 1 to 20 | 2 3 4 2 | tree-odd 5, nose<5! 3, said-tree 7, nose-even 1, crow>sheep 6, said-truth 3
36 Truant’s Leap | 1 to 16 | 5 3 1 2 | said-cloud 8, nose>12! 1, crow>sheep 6, cloud=4 2, said-truth 4, nose-even! 1
37 Showman’s Gully | 1 to 18 | 5 1 1 3 | crow=cloud 1, nose-odd 1, nose>7 6, said-lie 5, said-nose 5, sheep-odd! 3
38 Donkey’s Chasm | 1 to 17 | 3 1 2 5 | crow=tree 4, sheep=2 3, nose-even 4, said-crow 4, nose>11 1, said-lie 5
39 Angler’s Drop | 1 to 19 | 2 4 4 2 | said-crow 1, cloud=4 8, said-lie 8, nose-odd! 6, crow-odd 6, nose<7 3
40 Flatterer’s Rift | 1 to 12 | 4 4 2 3 | crow=tree! 1, said-truth! 3, said-crow 3, nose-even 1, sheep-odd 4, nose>5! 3
41 Swindler’s Folly | 1 to 17 | 2 4 4 3 | crow-odd 2, nose>6 3, nose-even 3, said-nose 1, said-truth 3, cloud>tree! 4
42 Fox’s Gorge | 1 to 19 | 5 5 4 4 | nose<8 7, sheep-odd 2, crow-odd 7, said-sheep 7, said-truth 1, nose-odd! 3
43 Cat’s Leap | 1 to 20 | 4 4 4 1 | crow-odd 2, said-nose 8, said-lie 4, nose>7 6, nose-odd 8, tree>sheep 4
44 Truant’s Gully | 1 to 18 | 5 3 1 1 | sheep>cloud! 2, said-sheep 1, nose-odd! 4, said-lie 7, nose>11! 5, crow>cloud 4
45 Showman’s Chasm | 1 to 17 | 3 2 5 1 | nose<12 6, crow-odd 2, nose-even! 7, said-tree 2, said-truth! 5, tree-odd! 3
46 Donkey’s Drop | 1 to 16 | 4 2 4 4 | said-lie 7, crow=cloud! 7, nose<10! 2, nose-even 1, said-nose 3, sheep-odd 4
47 Angler’s Rift | 1 to 15 | 5 5 4 1 | crow=cloud! 5, said-nose 2, nose<10! 2, said-truth 2, sheep-odd 8, nose-odd 6
48 Flatterer’s Folly | 1 to 20 | 4 4 4 1 | said-lie 2, sheep=5 3, crow-odd! 1, said-nose 5, nose-even 2, nose>7 8
49 Swindler’s Gorge | 1 to 17 | 3 5 2 3 | tree>cloud 3, said-lie! 4, crow>cloud 2, nose-even 7, nose<9 6, said-nose 5
50 Fox’s Leap | 1 to 12 | 5 2 4 5 | crow-odd 6, said-crow! 1, nose>4 1, nose-even 5, said-lie 3, tree=2 5
51 Cat’s Gully | 1 to 20 | 5 4 1 3 | nose>8 5, nose-even 3, crow-odd 1, said-lie 3, sheep>tree 6, said-sheep 2
52 Truant’s Chasm | 1 to 19 | 2 5 4 1 | crow>tree 1, nose-even 3, cloud>tree 5, said-lie 4, nose<9 4, said-nose! 1
53 Showman’s Drop | 1 to 20 | 2 5 2 1 | nose-odd 2, said-nose 4, nose>5 4, cloud=1 6, crow=tree 7, said-lie! 4
54 Donkey’s Rift | 1 to 20 | 3 2 2 2 | nose>4 3, nose-odd 1, crow=tree 7, sheep=1 5, said-sheep! 2, said-truth! 5
55 Angler’s Folly | 1 to 17 | 3 4 5 4 | nose>5! 2, crow>cloud 1, nose-even 1, said-lie 2, said-tree 6, tree-odd 7
56 Flatterer’s Gorge | 1 to 14 | 4 3 5 2 | said-crow 2, said-truth 2, nose-odd! 4, cloud-odd 4, nose<11 2, crow=sheep! 6
57 Swindler’s Leap | 1 to 16 | 3 1 5 4 | nose-even! 3, crow>cloud 5, sheep-odd 1, nose<11 6, said-lie 6, said-crow 3
58 Fox’s Gully | 1 to 14 | 4 4 5 5 | said-truth! 4, crow>sheep 8, nose-odd! 4, cloud=4 2, said-cloud 8, nose<12 6
59 Cat’s Chasm | 1 to 16 | 3 4 3 4 | crow-odd 3, said-lie 3, said-nose 4, nose>8! 3, sheep>tree 7, nose-even! 1
60 Truant’s Drop | 1 to 19 | 2 2 2 5 | said-truth! 6, said-sheep 1, crow>tree! 8, sheep=2 2, nose-even 8, nose>7 3
61 Showman’s Rift | 1 to 20 | 4 4 2 3 | cloud-odd 3, crow=sheep 8, said-truth! 4, said-nose! 3, nose-even 5, nose>11 4
62 Donkey’s Folly | 1 to 11 | 5 3 4 1 | nose>9! 6, said-crow 1, said-lie 7, nose-even! 6, cloud-odd 8, crow=tree 7
63 Angler’s Gorge | 1 to 19 | 4 2 4 5 | nose-odd 7, said-lie 5, sheep=2 2, nose>4 5, crow>tree 4, said-nose 1
64 Flatterer’s Leap | 1 to 16 | 4 1 4 2 | crow=tree 5, nose>8 3, said-nose 3, said-lie! 6, nose-odd 1, cloud-odd 8
65 Swindler’s Gully | 1 to 20 | 5 1 3 3 | crow>cloud 7, nose-odd 1, nose<10 7, said-crow! 7, tree=1! 2, said-lie 4
66 Fox’s Chasm | 1 to 18 | 3 1 4 4 | tree-odd! 8, nose-odd! 7, crow>sheep 2, nose>4! 3, said-truth 5, said-crow 8
67 Cat’s Drop | 1 to 19 | 5 4 4 4 | crow-odd! 3, nose<12! 6, nose-odd 1, sheep=1 7, said-crow 4, said-truth 3
68 Truant’s Rift | 1 to 18 | 5 4 3 4 | said-crow 4, said-truth! 7, crow=sheep 1, nose<8 5, tree=1 3, nose-odd 3
69 Showman’s Folly | 1 to 15 | 5 5 2 5 | nose<6 3, crow>sheep 6, said-crow 8, tree=5! 3, said-truth 8, nose-even! 8
70 Donkey’s Gorge | 1 to 19 | 5 5 1 1 | said-lie! 4, crow>cloud! 6, tree-odd 8, nose>7 4, nose-odd 5, said-crow 5
71 Angler’s Leap | 1 to 18 | 2 4 5 2 | nose>6! 1, nose-odd 5, cloud>tree! 1, said-crow 4, said-lie! 8, crow>tree 1
72 Flatterer’s Gully | 1 to 17 | 3 1 4 3 | sheep=2 3, nose<6! 1, crow=cloud 8, said-lie! 2, said-crow 3, nose-odd 3
73 Swindler’s Chasm | 1 to 17 | 5 2 2 1 | cloud=3 4, said-truth 8, crow>sheep! 5, nose>7 3, said-nose 2, nose-odd! 7
74 Fox’s Drop | 1 to 17 | 2 3 3 1 | nose-odd 3, nose<10 4, said-lie 4, tree>sheep 6, said-tree 4, crow>sheep 5
75 Cat’s Rift | 1 to 11 | 5 4 1 3 | nose>3 5, nose-odd 6, cloud>tree 7, said-cloud 1, crow=tree 7, said-lie 6
76 Truant’s Folly | 1 to 20 | 5 5 1 2 | nose-odd! 8, said-lie 7, said-sheep 7, nose>9 8, crow=tree! 5, sheep=3 8
77 Showman’s Gorge | 1 to 20 | 5 5 3 3 | nose>9 2, crow-odd 8, nose-odd 6, said-lie! 1, said-crow 4, sheep>cloud 2
78 Donkey’s Leap | 1 to 20 | 2 1 5 1 | nose-even 6, nose>12 2, said-lie 6, said-cloud 3, crow>sheep 3, cloud-odd 7
79 Angler’s Gully | 1 to 17 | 4 2 2 2 | cloud>tree 1, nose-even 4, said-lie 3, said-cloud 1, nose>5! 6, crow=tree 8
80 Flatterer’s Chasm | 1 to 18 | 4 4 2 1 | said-lie 3, said-nose 3, crow>tree 7, nose-odd! 2, cloud>tree! 6, nose>7 1
81 Swindler’s Drop | 1 to 19 | 5 4 1 2 | nose-even 6, nose>4 7, said-truth 4, tree>sheep! 5, crow=sheep 3, said-crow 4
82 Fox’s Rift | 1 to 19 | 3 2 1 3 | said-tree 8, crow-odd 5, said-truth! 4, tree-odd! 8, nose-odd 6, nose<12! 8
83 Cat’s Folly | 1 to 17 | 4 3 1 2 | crow>sheep 2, cloud-odd 1, nose<9 4, said-truth 7, said-nose 6, nose-odd 4
84 Truant’s Gorge | 1 to 17 | 3 1 4 2 | sheep>tree 4, nose>12 3, said-lie 4, said-sheep 7, nose-even 8, crow>tree 8
85 Showman’s Leap | 1 to 17 | 4 5 1 5 | said-truth 2, said-nose 8, crow=sheep! 3, nose-odd 8, nose>8 3, tree>sheep! 3
86 Donkey’s Gully | 1 to 20 | 5 5 2 3 | sheep>tree 2, said-truth 4, nose<9 7, said-crow 6, crow=tree 4, nose-odd 1
87 Angler’s Chasm | 1 to 20 | 3 1 3 3 | crow-odd 1, tree=4! 8, nose-odd! 2, nose<10 1, said-nose 4, said-truth 5
88 Flatterer’s Drop | 1 to 19 | 2 3 3 2 | tree-odd 2, nose>3 5, nose-odd 4, said-truth 6, crow=sheep 1, said-crow 5
89 Swindler’s Rift | 1 to 18 | 3 3 1 2 | said-nose 6, nose-even 4, cloud=2 2, nose<8 1, said-lie 8, crow>sheep! 6
90 Fox’s Folly | 1 to 17 | 2 3 3 5 | said-lie 3, nose-odd 2, sheep-odd 8, nose>9! 4, crow>cloud 3, said-sheep 8
91 Cat’s Gorge | 1 to 20 | 4 3 5 3 | nose>7 7, said-truth 2, crow=tree! 1, said-cloud 5, cloud=2 5, nose-even 5
92 Truant’s Leap | 1 to 17 | 3 3 5 2 | said-lie! 4, cloud=1 3, nose>3 5, crow=sheep! 6, nose-odd 3, said-nose! 3
93 Showman’s Gully | 1 to 19 | 4 1 4 4 | said-cloud 2, said-truth 4, cloud-odd 3, crow>tree 8, nose>5 8, nose-even 2
94 Donkey’s Chasm | 1 to 14 | 3 3 5 2 | said-crow 3, nose-even 3, nose>8! 5, said-lie 1, crow=cloud 6, tree-odd 4
95 Angler’s Drop | 1 to 18 | 2 3 4 1 | nose-even 7, nose<6! 3, crow-odd! 4, said-truth 1, said-tree 4, tree-odd 4
96 Flatterer’s Rift | 1 to 18 | 3 1 4 1 | crow-odd 4, said-crow! 2, cloud-odd 1, nose<9 2, said-truth 4, nose-even 7
97 Swindler’s Folly | 1 to 18 | 4 1 4 4 | nose-odd 1, crow-odd 4, said-truth! 6, nose<11 4, said-nose 4, tree=2 1
98 Fox’s Gorge | 1 to 17 | 3 5 5 3 | sheep>tree! 2, said-sheep 3, nose>3 2, crow=tree 2, said-truth 4, nose-even 5
99 Cat’s Leap | 1 to 11 | 4 2 5 4 | said-nose 1, nose<11 2, said-lie 7, crow=tree! 6, nose-even 7, sheep>tree 2
100 Truant’s Gully | 1 to 16 | 4 3 4 5 | said-lie 6, cloud=1! 5, nose-odd 7, crow>tree! 1, nose>3 7, said-nose! 6
101 Showman’s Chasm | 1 to 12 | 2 2 5 4 | said-nose 8, nose>11 1, nose-even 1, said-lie 8, crow=tree! 6, sheep-odd! 7
102 Donkey’s Drop | 1 to 19 | 2 3 2 2 | said-truth! 7, crow=cloud 1, said-sheep 8, nose>11! 4, sheep=2 5, nose-odd 2
103 Angler’s Rift | 1 to 11 | 5 2 1 1 | nose>5 2, said-lie 2, crow=sheep 3, tree>sheep 6, nose-even 2, said-tree 1
104 Flatterer’s Folly | 1 to 19 | 3 1 3 1 | said-truth 7, crow>cloud 3, said-nose 7, nose-odd 7, sheep=5 1, nose<12 1
105 Swindler’s Gorge | 1 to 17 | 2 1 4 3 | cloud>tree 2, nose<6! 6, crow>tree 3, said-lie 6, said-cloud 2, nose-odd 3
106 Fox’s Leap | 1 to 16 | 5 2 3 3 | said-lie! 3, tree>cloud 3, crow=cloud 4, said-crow 2, nose>7! 6, nose-even 4
107 Cat’s Gully | 1 to 13 | 4 2 4 5 | said-crow! 2, nose<10 8, nose-odd 6, crow>sheep 2, cloud>sheep! 5, said-lie! 3
108 Truant’s Chasm | 1 to 20 | 3 3 5 4 | said-cloud 1, said-truth 2, nose<10 8, nose-even 4, crow-odd 4, cloud=3! 1
109 Showman’s Drop | 1 to 17 | 5 5 4 2 | said-crow 3, sheep=2 5, said-lie! 2, nose>11 2, crow>tree 1, nose-even 6
110 Donkey’s Rift | 1 to 19 | 3 1 3 2 | said-truth! 8, crow-odd! 2, cloud=3 6, nose>4 3, nose-odd 6, said-cloud 1
111 Angler’s Folly | 1 to 17 | 4 5 3 2 | crow=cloud! 5, said-lie 2, sheep-odd 3, nose>3 2, nose-odd! 7, said-crow! 3
112 Flatterer’s Gorge | 1 to 20 | 5 3 4 2 | said-nose 3, said-truth! 6, crow-odd 8, tree-odd 5, nose>8 2, nose-odd 3
113 Swindler’s Leap | 1 to 20 | 3 2 1 5 | sheep=1 1, nose-odd 2, said-crow 7, nose<11 5, crow-odd 5, said-truth 5
114 Fox’s Gully | 1 to 18 | 3 5 3 4 | nose>4 5, nose-odd! 5, said-nose 3, said-lie 2, crow=sheep 2, tree>sheep 6
115 Cat’s Chasm | 1 to 18 | 5 2 3 1 | cloud>sheep 6, nose-odd! 6, crow-odd 7, said-lie 2, nose>11! 2, said-nose 1
116 Truant’s Drop | 1 to 16 | 5 1 4 1 | nose<10! 1, said-tree! 2, nose-odd 1, crow-odd! 1, said-lie 3, tree>cloud 7
117 Showman’s Rift | 1 to 20 | 2 5 4 4 | nose>12 2, crow=tree! 7, nose-even 7, said-nose 2, said-truth! 4, cloud>tree 7
118 Donkey’s Folly | 1 to 19 | 3 5 5 1 | nose>3 1, said-crow 6, nose-odd! 2, crow=sheep 8, said-truth 2, tree-odd 7
119 Angler’s Gorge | 1 to 19 | 4 2 3 2 | crow>sheep 6, said-cloud 4, said-truth 5, cloud>sheep 1, nose-odd 6, nose<11 6
120 Flatterer’s Leap | 1 to 13 | 3 4 4 2 | nose<7 3, said-truth 4, said-sheep 6, nose-odd! 4, crow-odd! 5, sheep=4 4
1883 Cat’s Gorge | 1 to 19 | 2 4 2 5 | tree-odd 6, nose<11 5, nose-odd 3, said-nose 3, crow>sheep! 5, said-truth 3
1000000 Flatterer’s Leap | 1 to 19 | 2 2 3 4 | sheep=4! 7, said-nose 4, nose-even! 4, nose>6 1, said-truth 8, crow>tree 5
4294967317 Showman’s Drop | 1 to 17 | 4 4 3 2 | said-lie 5, nose-even 4, tree-odd 5, nose>9 3, crow=cloud! 1, said-tree 1
9007199254740993 Swindler’s Rift | 1 to 16 | 3 5 3 5 | nose>6 8, crow>sheep 3, tree>sheep 1, nose-odd 7, said-truth 3, said-nose! 2
9223372036854775806 Donkey’s Folly | 1 to 17 | 4 4 1 3 | nose>3 7, crow=tree 2, nose-even 7, said-truth! 5, said-cloud 2, cloud>tree 1
