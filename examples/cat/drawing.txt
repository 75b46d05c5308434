.#.....#.......
.##...##..#....
.#######...#...
.#.###.#.......
.#######....##.
..##.##......##
...###........#
..#####.......#
..######.....##
.########...##.
.#########..#..
.##########.#..
.##.##.######..
.##.##.#####...
###.########...
