H1 Ampersand Pass | 1 to 6 | 3 2 1 2 | tree=1 7, cloud=2 and nose>4 1, crow>tree and sheep=0 8, said-truth 2
H2 Ditherer’s Fork | 1 to 9 | 2 4 3 1 | said-truth or crow=2! 1, tree=0 or nose-odd 4, said-nose 5, crow=2 2
H3 Yodeler’s Ledge | 1 to 8 | 1 3 4 2 | nose<4~ 6, sheep-odd and said-lie 4, sheep=5~ 5, sheep=4 7
H4 Lullaby Leap | 1 to 10 | 2 2 1 3 | said-truth or nose-odd~ 7, nose>7 1, sheep-odd 8, nose-even 2, nose<9 and said-lie 6
H5 Half-Truth Heights | 1 to 13 | 5 4 4 3 | nose-even~ 9, said-truth 2, said-tree and sheep=4 8, nose<13 or sheep=5 1, sheep>tree 6
H6 Duet Drop | 1 to 8 | 3 2 1 1 | said-sheep and sheep=3 6, sheep=cloud or said-lie 1, said-truth 9, sheep-odd~ 5, nose-even~ 6
H7 Bleat and Caw | 1 to 15 | 2 3 2 2 | sheep=2 5, said-nose 1, nose<8 and crow-odd~ 3, sheep-odd! 7, said-sheep or crow=1 8
H8 Snub Nose Bluff | 1 to 11 | 2 4 4 3 | nose-odd 4, sheep-odd and said-sheep 8, sheep=tree 8, crow=tree 4, said-truth or nose-even~ 5, sheep>tree 1
H9 Switchback Scar | 1 to 17 | 3 4 4 5 | sheep=5! 3, said-truth 2, nose<7 and said-lie~ 7, sheep-odd 3, crow-odd 9, said-sheep or nose>11 5
H10 Chorister’s Cleft | 1 to 14 | 2 1 2 5 | nose>7 or said-truth 7, sheep=4 and said-tree 8, sheep=crow 1, said-sheep or sheep-odd 9, nose<13~ 7, cloud=tree~ 8
H11 Waste-Not Gap | 1 to 12 | 4 2 1 1 | said-lie or nose>6 3, nose-even 3, said-sheep~ 6, sheep=2 6, said-nose and nose<4 9
H12 Lone Sheep Scarp | 1 to 16 | 4 5 1 3 | nose-even 1, said-sheep and nose>8~ 3, crow=4 3, said-lie 9, nose<7 or sheep-odd 1, sheep=1 9
H13 Tiptoe Traverse | 1 to 9 | 4 2 1 1 | sheep=2 2, sheep=1! 5, crow>tree 8, nose<13~ 4, said-lie and sheep-odd 2, nose-odd or said-truth 3
H14 Madrigal Gorge | 1 to 18 | 5 4 1 3 | tree>sheep~ 6, nose<4 or sheep-odd 8, said-lie~ 3, sheep=2 5, sheep=3 and said-truth 9, said-sheep 4
H15 Hedger’s Hollow | 1 to 13 | 2 1 4 5 | said-truth or sheep-odd 3, said-nose 1, nose-even or said-lie 5, sheep=4 3, nose>4 and said-sheep~ 2, cloud>tree 7
H16 Heckler’s Horn | 1 to 20 | 3 5 2 5 | said-sheep! 2, sheep=2 6, crow-odd or said-nose 6, nose-odd and said-truth! 5, said-lie 3, nose-even~ 4
H17 Cantata Canyon | 1 to 15 | 3 2 2 4 | nose>9 and said-sheep~ 1, sheep=3~ 3, cloud>sheep or said-nose! 8, nose-even 1, crow-odd 4, said-lie and nose-odd 6
H18 Seven Stones Col | 1 to 17 | 5 2 2 4 | nose-even~ 4, sheep=4 2, said-lie 4, said-truth or nose>3 6, nose<13 5, cloud>tree 6, said-sheep and sheep-odd~ 3
H19 Bookend Buttress | 1 to 19 | 2 1 2 5 | crow=1 and nose<9 6, sheep-odd or said-truth! 7, sheep=3 1, sheep=tree 1, crow-odd 8, said-nose~ 7, said-lie or nose-odd 8
H20 Empty Fold Fell | 1 to 14 | 3 3 0 5 | crow=2 or said-lie~ 6, crow-odd or nose>7 6, crow=tree 2, said-truth and nose<10! 3, said-nose 1, cloud-odd~ 3, crow>sheep 1
H21 The Goat’s Staircase | 1 to 13 | 3 3 2 3 | sheep-odd and said-nose 5, nose<10 or said-truth 7, nose>4~ 4, said-lie 3, cloud-odd 3, tree>sheep 2
H22 Weathercock Crag | 1 to 16 | 2 5 2 5 | nose>4 and crow-odd 4, said-truth or nose-even 2, nose<11 or said-nose 4, said-lie~ 5, sheep-odd~ 3, nose-odd! 3
H23 Thin Air Notch | 1 to 18 | 3 5 3 2 | sheep-odd and said-truth 1, sheep=3 8, sheep=4 1, nose-odd 6, nose-even 2, nose<11 or said-nose 8, tree>sheep~ 7
H24 Full House Pass | 1 to 15 | 5 3 4 3 | nose<11 6, sheep>tree 4, said-lie 3, crow>sheep and said-nose 4, sheep=5! 1, nose>5 or said-sheep~ 3, sheep>crow 1
H25 Glee Club Gully | 1 to 20 | 3 2 3 2 | sheep>cloud 8, sheep=3 or said-nose 9, nose-odd 1, said-sheep~ 5, sheep-odd and nose>3~ 3, sheep>crow 3, nose-even~ 2
H26 Rumpus Ridge | 1 to 17 | 2 1 0 3 | sheep-odd 7, said-nose and nose>11 3, crow-odd 2, nose-odd or sheep=0! 8, crow>tree! 2, said-lie or nose-even 5, cloud>sheep~ 9
H27 Avalanche Alley | 1 to 19 | 4 3 3 3 | nose>5 or sheep-odd~ 7, crow>tree 1, said-truth and nose-even 3, crow>sheep 1, nose-odd~ 6, said-sheep or nose<11 4, sheep=crow 2
H28 Quibbler’s Cornice | 1 to 16 | 2 1 3 2 | sheep=3~ 2, nose-even 1, tree-odd 4, nose>4! 6, said-lie or nose<11~ 3, crow-odd and said-nose 3, crow=1 and nose-odd 2
H29 Lawyer’s Leap | 1 to 18 | 2 2 1 4 | sheep=2 5, nose>6 or said-sheep 4, crow=1 and said-truth 1, sheep-odd~ 5, crow=tree 3, nose-even or said-lie! 6, said-nose or sheep=1 6
H30 The Tallest Tale | 1 to 20 | 5 4 2 4 | nose-even! 4, nose>3 and said-lie 5, crow>sheep 8, sheep=2 and nose<7 2, tree>sheep or said-nose 8, nose-odd or said-truth~ 3, sheep=3~ 4
