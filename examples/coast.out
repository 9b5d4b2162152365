height at bob, 0,0 4x3: 2 of 12 cells disputed
  -9999     25     35     45
  -9999     80     75*    95*
  -9999  -9999      5      6
  disputed 2,1 2x1: map+5 or 80
height at bob: wrote tmp/corrected.asc
