height at bob, 0,0 10x5: 6 of 50 cells disputed
  120  120  120  120  120  120  100  100  100  100
  120  120  120  125  125  125  105  105  100  100
  120  120  120  125  125  125* 105* 105*  80   80
  100  100  100  105  105  105* 105* 105*  80   80
  100  100  100  100  100   80   80   80   80   80
  disputed 5,2 1x1: 125 or 80
  disputed 6,2 2x1: 105 or 80
  disputed 5,3 3x1: 105 or 80
height at ann, 0,0 10x5: 3 of 50 cells disputed
  120  120  120  120  120  120  100  100  100  100
  120  120  120  125  125  125  105  105  100  100
  120  120  120  125  125  125* 105* 105*  80   80
  100  100  100  105  105   80   80   80   80   80
  100  100  100  100  100   80   80   80   80   80
  disputed 5,2 1x1: 125 or 80
  disputed 6,2 2x1: 105 or 80
height at ann, 4,2 3x2: 5 pieces
  4,2 1x1: 100 (start) +20 (ann@1) +5 (bob@1)
  5,2 1x1: 100 (start) +20 (ann@1) +5 (bob@1) or 80 (cy@1)
  6,2 1x1: 100 (start) +5 (bob@1) or 80 (cy@1)
  4,3 1x1: 100 (start) +5 (bob@1)
  5,3 2x1: 80 (bob@2)
23 ticks, 90 messages (22 lost, 9 repeated), 3 crashes: the nodes are in step
