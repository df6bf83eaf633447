{
  "name": "Linden Court",
  "limit_metres": 40.00,
  "square_metres": 1.00,
  "flight_metres": 8.00,
  "floors": [
    {
      "name": "Cellar",
      "rows": [
        "###################",
        "#AAA#.......#.....#",
        "#AAA#.......#.....#",
        "#AAA#.......#.....#",
        "#AAA#.......#.....#",
        "##+#####+######+###",
        "#.................#",
        "#.................#",
        "#.................#",
        "######+#######+####",
        "#...........#%%%#",
        "#...........#%%%#",
        "#...........#####",
        "#...........#",
        "#...........#",
        "#############"
      ],
      "rooms": [
        {
          "x": 8,
          "y": 2,
          "name": "Laundry"
        },
        {
          "x": 15,
          "y": 2,
          "name": "Boiler"
        },
        {
          "x": 10,
          "y": 7,
          "name": "Passage"
        },
        {
          "x": 6,
          "y": 12,
          "name": "Workshop"
        }
      ],
      "posters": [
        {
          "x": 4,
          "y": 6,
          "facing": "north"
        }
      ]
    },
    {
      "name": "Ground floor",
      "rows": [
        "##################################",
        "#AAA#...........#...........#BBBB#",
        "#AAA#...........#...........#BBBB#",
        "#AAA#...........+...........#BBBB#",
        "#AAA#...........#...........#BBBB#",
        "##+#######+###########+#######v###",
        "#................................#",
        "#................................*",
        "#................................#",
        "######+#######+####++#######+#####",
        "#...........#%%%#......#.........#",
        "#...........#%%%#......#.........#",
        "#...........#####......#.........#",
        "#...........#..........#.........#",
        "#...........#..........#.........#",
        "#################**###############"
      ],
      "rooms": [
        {
          "x": 10,
          "y": 2,
          "name": "Dining room"
        },
        {
          "x": 22,
          "y": 2,
          "name": "Kitchen"
        },
        {
          "x": 16,
          "y": 7,
          "name": "Hall"
        },
        {
          "x": 6,
          "y": 12,
          "name": "Playroom"
        },
        {
          "x": 19,
          "y": 12,
          "name": "Lobby"
        },
        {
          "x": 28,
          "y": 12,
          "name": "Bicycles"
        }
      ],
      "posters": [
        {
          "x": 1,
          "y": 7,
          "facing": "west"
        },
        {
          "x": 28,
          "y": 6,
          "facing": "north"
        }
      ]
    },
    {
      "name": "Floor 1",
      "rows": [
        "##################################",
        "#AAA#...........#...........#BBBB#",
        "#AAA#...........#...........#BBBB#",
        "#AAA#...........#...........#BBBB#",
        "#AAA#...........#...........#BBBB#",
        "##+#######+###########+#######+###",
        "#................................#",
        "#................................#",
        "#................................#",
        "######+#######+##########+########",
        "#...........#%%%#................#",
        "#...........#%%%#................#",
        "#...........#####................#",
        "#...........#....................#",
        "#...........#....................#",
        "##################################"
      ],
      "rooms": [
        {
          "x": 10,
          "y": 2,
          "name": "Flat 1"
        },
        {
          "x": 22,
          "y": 2,
          "name": "Flat 2"
        },
        {
          "x": 16,
          "y": 7,
          "name": "Corridor"
        },
        {
          "x": 6,
          "y": 12,
          "name": "Flat 3"
        },
        {
          "x": 24,
          "y": 12,
          "name": "Flat 4"
        }
      ],
      "posters": [
        {
          "x": 3,
          "y": 8,
          "facing": "south"
        },
        {
          "x": 32,
          "y": 7,
          "facing": "east"
        }
      ]
    },
    {
      "name": "Floor 2",
      "rows": [
        "##################################",
        "#AAA#...........#...........#BBBB#",
        "#AAA#...........#...........#BBBB#",
        "#AAA#...........#...........#BBBB#",
        "#AAA#...........#...........#BBBB#",
        "##+#######+###########+#######+###",
        "#..................#.............#",
        "#..................>.............#",
        "#..................#.............#",
        "######+#######+##########+########",
        "#...........#%%%#................#",
        "#...........#%%%#................#",
        "#...........#####................#",
        "#...........#....................#",
        "#...........#....................#",
        "##################################"
      ],
      "rooms": [
        {
          "x": 10,
          "y": 2,
          "name": "Flat 5"
        },
        {
          "x": 22,
          "y": 2,
          "name": "Guest room"
        },
        {
          "x": 10,
          "y": 7,
          "name": "Corridor"
        },
        {
          "x": 25,
          "y": 7,
          "name": "East landing"
        },
        {
          "x": 6,
          "y": 12,
          "name": "Flat 6"
        },
        {
          "x": 24,
          "y": 12,
          "name": "Library"
        }
      ],
      "posters": [
        {
          "x": 1,
          "y": 7,
          "facing": "west"
        },
        {
          "x": 29,
          "y": 8,
          "facing": "south"
        }
      ]
    }
  ]
}
