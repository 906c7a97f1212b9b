expect [-1, 0, 2, 3, 7].map(steps => current(steps, 3)) == [2, 0, 2, 0, 1]
expect current(4, 0) is none
expect [0, 1, 2, 3].map(index => steps_to(index, 0, 4)) == [0, 1, 2, -1]
expect [0, 1, 2, 3, 4].map(index => steps_to(index, 9, 5)) == [1, 2, -2, -1, 0]
