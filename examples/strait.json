{
  "south": 48.5,
  "west": -123.2,
  "cell_width": 0.015,
  "cell_height": 0.01,
  "variation": 15,
  "terrain": [
    "#...........",
    "##.........#",
    "##....#...##",
    "#.........##",
    "##........##",
    "##.........#",
    "#..........#",
    "#...xx.....#",
    "....xx......"
  ],
  "hours": [
    {"time": "2027-06-05T08:00:00Z", "currents": [
      [null,[0,78],[0,97],[0,113],[0,124],[0,129],[0,129],null,null,[0,97],[0,78],[0,57]],
      [null,null,[7,97],[7,113],[7,124],[7,129],[7,129],[7,124],[7,113],[7,97],[7,78],null],
      [null,null,[13,97],[13,113],[13,124],[13,129],null,[13,124],[13,113],[13,97],null,null],
      [null,[16,78],[16,97],[16,113],[16,124],[16,129],[16,129],[16,124],[16,113],[16,97],null,null],
      [null,null,[14,97],[14,113],[14,124],[14,129],[14,129],[14,124],[14,113],[14,97],null,null],
      [null,null,[9,97],[9,113],[9,124],[9,129],[9,129],[9,124],[9,113],[9,97],[9,78],null],
      [null,[2,78],[2,97],[2,113],[2,124],[2,129],[2,129],[2,124],[2,113],[2,97],[2,78],null],
      [null,[-5,78],[-5,97],[-5,113],[-5,124],[-5,129],[-5,129],[-5,124],[-5,113],[-5,97],[-5,78],null],
      [[-12,57],[-12,78],[-12,97],[-12,113],[-12,124],[-12,129],[-12,129],[-12,124],[-12,113],[-12,97],[-12,78],[-12,57]]
    ]},
    {"time": "2027-06-05T09:00:00Z", "currents": [
      [null,[0,68],[0,85],[0,98],[0,108],[0,113],[0,113],null,null,[0,85],[0,68],[0,49]],
      [null,null,[7,85],[7,98],[7,108],[7,113],[7,113],[7,108],[7,98],[7,85],[7,68],null],
      [null,null,[11,85],[11,98],[11,108],[11,113],null,[11,108],[11,98],[11,85],null,null],
      [null,[14,68],[14,85],[14,98],[14,108],[14,113],[14,113],[14,108],[14,98],[14,85],null,null],
      [null,null,[12,85],[12,98],[12,108],[12,113],[12,113],[12,108],[12,98],[12,85],null,null],
      [null,null,[8,85],[8,98],[8,108],[8,113],[8,113],[8,108],[8,98],[8,85],[8,68],null],
      [null,[2,68],[2,85],[2,98],[2,108],[2,113],[2,113],[2,108],[2,98],[2,85],[2,68],null],
      [null,[-5,68],[-5,85],[-5,98],[-5,108],[-5,113],[-5,113],[-5,108],[-5,98],[-5,85],[-5,68],null],
      [[-10,49],[-10,68],[-10,85],[-10,98],[-10,108],[-10,113],[-10,113],[-10,108],[-10,98],[-10,85],[-10,68],[-10,49]]
    ]},
    {"time": "2027-06-05T10:00:00Z", "currents": [
      [null,[0,41],[0,51],[0,60],[0,66],[0,69],[0,69],null,null,[0,51],[0,41],[0,30]],
      [null,null,[4,51],[4,60],[4,66],[4,69],[4,69],[4,66],[4,60],[4,51],[4,41],null],
      [null,null,[7,51],[7,60],[7,66],[7,69],null,[7,66],[7,60],[7,51],null,null],
      [null,[8,41],[8,51],[8,60],[8,66],[8,69],[8,69],[8,66],[8,60],[8,51],null,null],
      [null,null,[8,51],[8,60],[8,66],[8,69],[8,69],[8,66],[8,60],[8,51],null,null],
      [null,null,[5,51],[5,60],[5,66],[5,69],[5,69],[5,66],[5,60],[5,51],[5,41],null],
      [null,[1,41],[1,51],[1,60],[1,66],[1,69],[1,69],[1,66],[1,60],[1,51],[1,41],null],
      [null,[-3,41],[-3,51],[-3,60],[-3,66],[-3,69],[-3,69],[-3,66],[-3,60],[-3,51],[-3,41],null],
      [[-6,30],[-6,41],[-6,51],[-6,60],[-6,66],[-6,69],[-6,69],[-6,66],[-6,60],[-6,51],[-6,41],[-6,30]]
    ]},
    {"time": "2027-06-05T11:00:00Z", "currents": [
      [null,[0,4],[0,5],[0,6],[0,7],[0,7],[0,7],null,null,[0,5],[0,4],[0,3]],
      [null,null,[0,5],[0,6],[0,7],[0,7],[0,7],[0,7],[0,6],[0,5],[0,4],null],
      [null,null,[1,5],[1,6],[1,7],[1,7],null,[1,7],[1,6],[1,5],null,null],
      [null,[1,4],[1,5],[1,6],[1,7],[1,7],[1,7],[1,7],[1,6],[1,5],null,null],
      [null,null,[1,5],[1,6],[1,7],[1,7],[1,7],[1,7],[1,6],[1,5],null,null],
      [null,null,[0,5],[0,6],[0,7],[0,7],[0,7],[0,7],[0,6],[0,5],[0,4],null],
      [null,[0,4],[0,5],[0,6],[0,7],[0,7],[0,7],[0,7],[0,6],[0,5],[0,4],null],
      [null,[0,4],[0,5],[0,6],[0,7],[0,7],[0,7],[0,7],[0,6],[0,5],[0,4],null],
      [[-1,3],[-1,4],[-1,5],[-1,6],[-1,7],[-1,7],[-1,7],[-1,7],[-1,6],[-1,5],[-1,4],[-1,3]]
    ]},
    {"time": "2027-06-05T12:00:00Z", "currents": [
      [null,[0,-34],[0,-42],[0,-49],[0,-54],[0,-57],[0,-57],null,null,[0,-42],[0,-34],[0,-25]],
      [null,null,[-3,-42],[-3,-49],[-3,-54],[-3,-57],[-3,-57],[-3,-54],[-3,-49],[-3,-42],[-3,-34],null],
      [null,null,[-6,-42],[-6,-49],[-6,-54],[-6,-57],null,[-6,-54],[-6,-49],[-6,-42],null,null],
      [null,[-7,-34],[-7,-42],[-7,-49],[-7,-54],[-7,-57],[-7,-57],[-7,-54],[-7,-49],[-7,-42],null,null],
      [null,null,[-6,-42],[-6,-49],[-6,-54],[-6,-57],[-6,-57],[-6,-54],[-6,-49],[-6,-42],null,null],
      [null,null,[-4,-42],[-4,-49],[-4,-54],[-4,-57],[-4,-57],[-4,-54],[-4,-49],[-4,-42],[-4,-34],null],
      [null,[-1,-34],[-1,-42],[-1,-49],[-1,-54],[-1,-57],[-1,-57],[-1,-54],[-1,-49],[-1,-42],[-1,-34],null],
      [null,[2,-34],[2,-42],[2,-49],[2,-54],[2,-57],[2,-57],[2,-54],[2,-49],[2,-42],[2,-34],null],
      [[5,-25],[5,-34],[5,-42],[5,-49],[5,-54],[5,-57],[5,-57],[5,-54],[5,-49],[5,-42],[5,-34],[5,-25]]
    ]},
    {"time": "2027-06-05T13:00:00Z", "currents": [
      [null,[0,-64],[0,-79],[0,-92],[0,-101],[0,-106],[0,-106],null,null,[0,-79],[0,-64],[0,-46]],
      [null,null,[-6,-79],[-6,-92],[-6,-101],[-6,-106],[-6,-106],[-6,-101],[-6,-92],[-6,-79],[-6,-64],null],
      [null,null,[-11,-79],[-11,-92],[-11,-101],[-11,-106],null,[-11,-101],[-11,-92],[-11,-79],null,null],
      [null,[-13,-64],[-13,-79],[-13,-92],[-13,-101],[-13,-106],[-13,-106],[-13,-101],[-13,-92],[-13,-79],null,null],
      [null,null,[-12,-79],[-12,-92],[-12,-101],[-12,-106],[-12,-106],[-12,-101],[-12,-92],[-12,-79],null,null],
      [null,null,[-8,-79],[-8,-92],[-8,-101],[-8,-106],[-8,-106],[-8,-101],[-8,-92],[-8,-79],[-8,-64],null],
      [null,[-2,-64],[-2,-79],[-2,-92],[-2,-101],[-2,-106],[-2,-106],[-2,-101],[-2,-92],[-2,-79],[-2,-64],null],
      [null,[4,-64],[4,-79],[4,-92],[4,-101],[4,-106],[4,-106],[4,-101],[4,-92],[4,-79],[4,-64],null],
      [[10,-46],[10,-64],[10,-79],[10,-92],[10,-101],[10,-106],[10,-106],[10,-101],[10,-92],[10,-79],[10,-64],[10,-46]]
    ]},
    {"time": "2027-06-05T14:00:00Z", "currents": [
      [null,[0,-77],[0,-96],[0,-112],[0,-123],[0,-129],[0,-129],null,null,[0,-96],[0,-77],[0,-56]],
      [null,null,[-7,-96],[-7,-112],[-7,-123],[-7,-129],[-7,-129],[-7,-123],[-7,-112],[-7,-96],[-7,-77],null],
      [null,null,[-13,-96],[-13,-112],[-13,-123],[-13,-129],null,[-13,-123],[-13,-112],[-13,-96],null,null],
      [null,[-15,-77],[-15,-96],[-15,-112],[-15,-123],[-15,-129],[-15,-129],[-15,-123],[-15,-112],[-15,-96],null,null],
      [null,null,[-14,-96],[-14,-112],[-14,-123],[-14,-129],[-14,-129],[-14,-123],[-14,-112],[-14,-96],null,null],
      [null,null,[-9,-96],[-9,-112],[-9,-123],[-9,-129],[-9,-129],[-9,-123],[-9,-112],[-9,-96],[-9,-77],null],
      [null,[-2,-77],[-2,-96],[-2,-112],[-2,-123],[-2,-129],[-2,-129],[-2,-123],[-2,-112],[-2,-96],[-2,-77],null],
      [null,[5,-77],[5,-96],[5,-112],[5,-123],[5,-129],[5,-129],[5,-123],[5,-112],[5,-96],[5,-77],null],
      [[12,-56],[12,-77],[12,-96],[12,-112],[12,-123],[12,-129],[12,-129],[12,-123],[12,-112],[12,-96],[12,-77],[12,-56]]
    ]}
  ]
}
