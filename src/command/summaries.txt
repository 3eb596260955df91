What each of these surveys prints. The tests look them up by their options, in `recorded_summary`.

$ --spin 0 --radius 2.5
Mass 1, spin 0, horizon at radius 2

outcome          grid  refining  most orbits
captured         1229      1352            2  reached the horizon
escaped          1980      1400            2  left for infinity
unfinished          0         0            -  ran out of steps, fate unknown
unreliable          0         0            -  drifted in every attempt

Tolerance: 1e-8. Paths retried with smaller steps: 0.
Worst drift on a reliable path: energy 4.6e-11, angular momentum 3.8e-10, Carter 6.6e-10.
Shadow outline: 156 points on 1 curve.
Repeated directions left out of the grid's counts: 1,016.

$ --spin 0.9 --radius 10 --speed 0.3 --resolution 11
Mass 1, spin 0.9, horizon at radius 1.43589

outcome          grid  refining  most orbits
captured           71       170            6  reached the horizon
escaped             0         0            -  left for infinity
unfinished         10       182           93  ran out of steps, fate unknown
unreliable          0         0            -  drifted in every attempt

Tolerance: 1e-8. Paths retried with smaller steps: 66.
Worst drift on a reliable path: energy 3.5e-10, angular momentum 7.9e-09, Carter 1e-08.
Shadow outline: 18 points on 1 curve.
The shadow may be larger at 18 of them, where the next path is unfinished or unreliable.
Repeated directions left out of the grid's counts: 40.

$ --spin 0 --radius 2.0005
Mass 1, spin 0, horizon at radius 2

outcome          grid  refining  most orbits
captured         3133      3420            2  reached the horizon
escaped            76      3812            2  left for infinity
unfinished          0         0            -  ran out of steps, fate unknown
unreliable          0         0            -  drifted in every attempt

Tolerance: 1e-8. Paths retried with smaller steps: 0.
Worst drift on a reliable path: energy 4.9e-10, angular momentum 3.5e-11, Carter 5.6e-12.
Shadow outline: 244 points on 8 curves.
The outline runs off the side of the grid.
Repeated directions left out of the grid's counts: 1,016.

$ --spin 0 --radius 2.5 -x -180:180:65 -y -180:180:65
Mass 1, spin 0, horizon at radius 2

outcome          grid  refining  most orbits
captured         1241      1352            2  reached the horizon
escaped          2984      1400            2  left for infinity
unfinished          0         0            -  ran out of steps, fate unknown
unreliable          0         0            -  drifted in every attempt

Tolerance: 1e-8. Paths retried with smaller steps: 0.
Worst drift on a reliable path: energy 4.6e-11, angular momentum 3.8e-10, Carter 6.6e-10.
Shadow outline: 172 points on 5 curves.
The outline runs off the side of the grid.

$ --spin 0 --radius 8 --speed 0.1:0.9:2 -x 90 -y 0
Mass 1, spin 0, horizon at radius 2

outcome          grid  refining  most orbits
captured            1         2           14  reached the horizon
escaped             1         1            0  left for infinity
unfinished          0        25           61  ran out of steps, fate unknown
unreliable          0         0            -  drifted in every attempt

Tolerance: 1e-8. Paths retried with smaller steps: 0.
Worst drift on a reliable path: energy 8.2e-11, angular momentum 8.7e-09, Carter 6.3e-41.
Shadow outline: none found on this grid.

$ --spin 0.9 --radius 10 --speed 0.445 -x -90:90:2 -y 0
Mass 1, spin 0.9, horizon at radius 1.43589

outcome          grid  refining  most orbits
captured            0        16            4  reached the horizon
escaped             1         6            5  left for infinity
unfinished          1         9           59  ran out of steps, fate unknown
unreliable          0         0            -  drifted in every attempt

Tolerance: 1e-8. Paths retried with smaller steps: 0.
Worst drift on a reliable path: energy 2.6e-10, angular momentum 9.5e-09, Carter 7e-41.
Shadow outline: none found on this grid.

$ --spin 0 --radius 8 --speed 0.1:0.9:2 --resolution 5
Mass 1, spin 0, horizon at radius 2

outcome          grid  refining  most orbits
captured           14       320           14  reached the horizon
escaped            12        60            2  left for infinity
unfinished          0       164           61  ran out of steps, fate unknown
unreliable          0         0            -  drifted in every attempt

Tolerance: 1e-8. Paths retried with smaller steps: 50.
Worst drift on a reliable path: energy 9.9e-11, angular momentum 8.7e-09, Carter 8.4e-09.
Shadow outline: 4 points on 1 curve.
Repeated directions left out of the grid's counts: 24.

$ --spin 0 --radius 2e14 --speed 1e-7 -x 0:180:2 -y 0 --refine 0
Mass 1, spin 0, horizon at radius 2

outcome          grid  refining  most orbits
captured            1         0            0  reached the horizon
escaped             1         0            0  left for infinity
unfinished          0         0            -  ran out of steps, fate unknown
unreliable          0         0            -  drifted in every attempt

Tolerance: 1e-8. Paths retried with smaller steps: 0.
Worst drift on a reliable path: energy 1.1e-16, angular momentum 0, Carter 0.
Shadow outline: 1 point on 1 curve.
The outline runs off the side of the grid.

$ --spin 0 --radius 10 --speed 0.1:0.9:2 -x 90 -y 0 --bound 2
Mass 1, spin 0, horizon at radius 2

outcome          grid  refining  most orbits
captured            1         7            3  reached the horizon
escaped             1         6            0  left for infinity
bound               0        16            2  trapped between two radii
unfinished          0         0            -  ran out of steps, fate unknown
unreliable          0         0            -  drifted in every attempt

Tolerance: 1e-8. Paths retried with smaller steps: 0.
Worst drift on a reliable path: energy 6.8e-11, angular momentum 5.4e-10, Carter 3.9e-42.
Shadow outline: none found on this grid.

$ --spin 0.9 --radius 10 --speed 0.3 --resolution 11 --bound 3
Mass 1, spin 0.9, horizon at radius 1.43589

outcome          grid  refining  most orbits
captured           71       170            6  reached the horizon
escaped             0         0            -  left for infinity
bound              10       182            3  trapped between two radii
unfinished          0         0            -  ran out of steps, fate unknown
unreliable          0         0            -  drifted in every attempt

Tolerance: 1e-8. Paths retried with smaller steps: 0.
Worst drift on a reliable path: energy 3.5e-10, angular momentum 3.6e-10, Carter 1.1e-09.
Shadow outline: 18 points on 1 curve.
Repeated directions left out of the grid's counts: 40.

$ --mass 2 --spin 0.9 --radius 24 --inclination 60 --speed 0.34 -x -60:60:3 -y 70 --bound 5
Mass 2, spin 0.9, horizon at radius 2.87178

outcome          grid  refining  most orbits
captured            0         0            -  reached the horizon
escaped             0         0            -  left for infinity
bound               3         0            5  trapped between two radii
unfinished          0         0            -  ran out of steps, fate unknown
unreliable          0         0            -  drifted in every attempt

Tolerance: 1e-8. Paths retried with smaller steps: 0.
Worst drift on a reliable path: energy 8.4e-13, angular momentum 4.2e-10, Carter 1.4e-09.
Shadow outline: none found on this grid.

$ --spin 0 --radius 10 --speed 0.3535533905932738 -x 90 -y 0 --bound 1
Mass 1, spin 0, horizon at radius 2

outcome          grid  refining  most orbits
captured            0         0            -  reached the horizon
escaped             0         0            -  left for infinity
bound               1         0            1  trapped between two radii
unfinished          0         0            -  ran out of steps, fate unknown
unreliable          0         0            -  drifted in every attempt

Tolerance: 1e-8. Paths retried with smaller steps: 0.
Worst drift on a reliable path: energy 6.9e-17, angular momentum 1.4e-10, Carter 1e-42.
Shadow outline: none found on this grid.

$ --spin 0.9 --radius 2800 --speed 0.026 -x -60 -y 67 --bound 5 --max-steps 400
Mass 1, spin 0.9, horizon at radius 1.43589

outcome          grid  refining  most orbits
captured            0         0            -  reached the horizon
escaped             0         0            -  left for infinity
bound               0         0            -  trapped between two radii
unfinished          1         0            2  ran out of steps, fate unknown
unreliable          0         0            -  drifted in every attempt

Tolerance: 1e-8. Paths retried with smaller steps: 0.
Worst drift on a reliable path: energy 2.7e-14, angular momentum 2.4e-10, Carter 4e-10.
Shadow outline: none found on this grid.

$ --spin 0.9 --radius 2800 --speed 0.026 -x -60 -y 67 --bound 100 --max-steps 100000
Mass 1, spin 0.9, horizon at radius 1.43589

outcome          grid  refining  most orbits
captured            0         0            -  reached the horizon
escaped             0         0            -  left for infinity
bound               1         0          100  trapped between two radii
unfinished          0         0            -  ran out of steps, fate unknown
unreliable          0         0            -  drifted in every attempt

Tolerance: 1e-8. Paths retried with smaller steps: 1.
Worst drift on a reliable path: energy 3.4e-14, angular momentum 3e-10, Carter 5.1e-10.
Shadow outline: none found on this grid.

$ --spin 0.9 --radius 10 --speed 0.445 -x -180:90:2 -y 0 --bound 2
Mass 1, spin 0.9, horizon at radius 1.43589

outcome          grid  refining  most orbits
captured            1        16            2  reached the horizon
escaped             0         9            0  left for infinity
bound               1         6            2  trapped between two radii
unfinished          0         0            -  ran out of steps, fate unknown
unreliable          0         0            -  drifted in every attempt

Tolerance: 1e-8. Paths retried with smaller steps: 0.
Worst drift on a reliable path: energy 2.4e-10, angular momentum 4e-10, Carter 4.2e-42.
Shadow outline: 1 point on 1 curve.
The outline runs off the side of the grid.
Pairs of neighbors with more than two edges between them: 1. Edges are missing there, so try a finer grid.

$ --spin 0.9 --resolution 5 --refine 4 --escape-radius 50
Mass 1, spin 0.9, horizon at radius 1.43589
Escape radius 50

outcome          grid  refining  most orbits
captured            6        13            1  reached the horizon
escaped            19        27            1  left for infinity
unfinished          0         0            -  ran out of steps, fate unknown
unreliable          0         0            -  drifted in every attempt

Tolerance: 1e-8. Paths retried with smaller steps: 0.
Worst drift on a reliable path: energy 1.7e-10, angular momentum 1.6e-10, Carter 2.8e-10.
Shadow outline: 10 points on 1 curve.

$ --spin 0 -x 20 -y 0 --escape-radius 10
Mass 1, spin 0, horizon at radius 2
Escape radius 10

outcome          grid  refining  most orbits
captured            0         0            -  reached the horizon
escaped             1         0            0  left for infinity
unfinished          0         0            -  ran out of steps, fate unknown
unreliable          0         0            -  drifted in every attempt

Tolerance: 1e-8. Paths retried with smaller steps: 0.
Worst drift on a reliable path: energy 6.9e-12, angular momentum 3e-11, Carter 2.3e-43.
Shadow outline: none found on this grid.

$ --mass 2 --spin 0.9 --radius 60 --inclination 60 --speed 0.7:0.9:2 -x 0:150:3 -y 0 --refine 6 --escape-radius 25.5
Mass 2, spin 0.9, horizon at radius 2.87178
Escape radius 25.5

outcome          grid  refining  most orbits
captured            2         6            1  reached the horizon
escaped             4         6            0  left for infinity
unfinished          0         0            -  ran out of steps, fate unknown
unreliable          0         0            -  drifted in every attempt

Tolerance: 1e-8. Paths retried with smaller steps: 0.
Worst drift on a reliable path: energy 1.3e-10, angular momentum 1.6e-10, Carter 8.6e-11.
Shadow outline: 2 points on 2 curves.
The outline runs off the side of the grid.

$ --spin 0 -x 8 -y 0 --max-steps 99 --escape-radius 20
Mass 1, spin 0, horizon at radius 2
Escape radius 20

outcome          grid  refining  most orbits
captured            0         0            -  reached the horizon
escaped             1         0            0  left for infinity
unfinished          0         0            -  ran out of steps, fate unknown
unreliable          0         0            -  drifted in every attempt

Tolerance: 1e-8. Paths retried with smaller steps: 0.
Worst drift on a reliable path: energy 6.4e-12, angular momentum 8.4e-11, Carter 6.2e-43.
Shadow outline: none found on this grid.

$ --spin 0 -x 8 -y 0 --max-steps 98 --escape-radius 20
Mass 1, spin 0, horizon at radius 2
Escape radius 20

outcome          grid  refining  most orbits
captured            0         0            -  reached the horizon
escaped             0         0            -  left for infinity
unfinished          1         0            0  ran out of steps, fate unknown
unreliable          0         0            -  drifted in every attempt

Tolerance: 1e-8. Paths retried with smaller steps: 0.
Worst drift on a reliable path: energy 6.4e-12, angular momentum 8.3e-11, Carter 6.2e-43.
Shadow outline: none found on this grid.

$ --spin 0.9 --radius 5 --resolution 9 --refine 0 --escape-radius 10
Mass 1, spin 0.9, horizon at radius 1.43589
Escape radius 10

outcome          grid  refining  most orbits
captured            6         0            0  reached the horizon
escaped            43         0            0  left for infinity
unfinished          0         0            -  ran out of steps, fate unknown
unreliable          0         0            -  drifted in every attempt

Tolerance: 1e-8. Paths retried with smaller steps: 0.
Worst drift on a reliable path: energy 1.4e-10, angular momentum 7.6e-11, Carter 1.3e-10.
Shadow outline: 10 points on 1 curve.
Repeated directions left out of the grid's counts: 32.

$ --spin 0.94 --radius 1000 --inclination 17 --resolution 12 --refine 0 --escape-radius 10
Mass 1, spin 0.94, horizon at radius 1.34117
Escape radius 10

outcome          grid  refining  most orbits
captured           36         0            1  reached the horizon
escaped           108         0            0  left for infinity
unfinished          0         0            -  ran out of steps, fate unknown
unreliable          0         0            -  drifted in every attempt

Tolerance: 1e-8. Paths retried with smaller steps: 0.
Worst drift on a reliable path: energy 3.8e-11, angular momentum 3.5e-11, Carter 2.2e-10.
Shadow outline: 26 points on 1 curve.

$ --spin 0.9 --radius 2e6 --speed 0.001 -x 45 -y 0 --max-steps 2000000
Mass 1, spin 0.9, horizon at radius 1.43589

outcome          grid  refining  most orbits
captured            0         0            -  reached the horizon
escaped             0         0            -  left for infinity
unfinished          1         0            9  ran out of steps, fate unknown
unreliable          0         0            -  drifted in every attempt

Tolerance: 1e-8. Paths retried with smaller steps: 0.
Worst drift on a reliable path: energy 3.9e-16, angular momentum 1.4e-09, Carter 1.1e-41.
Shadow outline: none found on this grid.
Unfinished paths that drifted loose: 1. More steps won't help, but a smaller --tolerance may.

$ --spin 0.9 --radius 2e6 --speed 0.001 -x 45 -y 0 --bound 12 --tolerance 1e-11
Mass 1, spin 0.9, horizon at radius 1.43589

outcome          grid  refining  most orbits
captured            0         0            -  reached the horizon
escaped             0         0            -  left for infinity
bound               1         0           12  trapped between two radii
unfinished          0         0            -  ran out of steps, fate unknown
unreliable          0         0            -  drifted in every attempt

Tolerance: 1e-11. Paths retried with smaller steps: 0.
Worst drift on a reliable path: energy 2.8e-16, angular momentum 1.8e-12, Carter 1.3e-44.
Shadow outline: none found on this grid.

$ --spin 0.9 --radius 20:20000:3 --speed 0.009:1:2 --bound 1 --resolution 8 --refine 2
Mass 1, spin 0.9, horizon at radius 1.43589

outcome          grid  refining  most orbits
captured           74        90            1  reached the horizon
escaped           150       380            1  left for infinity
bound              64       194            1  trapped between two radii
unfinished          0         0            -  ran out of steps, fate unknown
unreliable          0         0            -  drifted in every attempt

Tolerance: 1e-8. Paths retried with smaller steps: 0.
Worst drift on a reliable path: energy 3.2e-10, angular momentum 1.7e-10, Carter 3.2e-10.
Shadow outline: 62 points on 10 curves.
The outline runs off the side of the grid.
Repeated directions left out of the grid's counts: 96.
Positions and speeds with no capture next to the hole's direction: 2. Try an odd --resolution, or -x and -y.

$ --spin 0.9 --radius 2e6 --speed 0.001 --bound 2 --resolution 6 --refine 3 --integrator plain
Mass 1, spin 0.9, horizon at radius 1.43589

outcome          grid  refining  most orbits
captured            0         0            -  reached the horizon
escaped             8        26            0  left for infinity
bound               8        18            2  trapped between two radii
unfinished          0        48            1  ran out of steps, fate unknown
unreliable          0         0            -  drifted in every attempt

Tolerance: 1e-8. Paths retried with smaller steps: 0.
Worst drift on a reliable path: energy 9.3e-13, angular momentum 2.8e-10, Carter 5.8e-10.
Shadow outline: none found on this grid.
Repeated directions left out of the grid's counts: 20.
Unfinished paths that drifted loose: 52. More steps won't help, but a smaller --tolerance may.
Positions and speeds with no capture next to the hole's direction: 1. Try an odd --resolution, or -x and -y.

$ --spin 0.9 --radius 20000 --speed 0.009 --bound 1 --resolution 8 -y 0
Mass 1, spin 0.9, horizon at radius 1.43589

outcome          grid  refining  most orbits
captured            2        11            3  reached the horizon
escaped             0         0            -  left for infinity
bound               6        21            1  trapped between two radii
unfinished          0         0            -  ran out of steps, fate unknown
unreliable          0         0            -  drifted in every attempt

Tolerance: 1e-8. Paths retried with smaller steps: 0.
Worst drift on a reliable path: energy 3.3e-10, angular momentum 3.5e-10, Carter 6.6e-42.
Shadow outline: 2 points on 2 curves.
The outline runs off the side of the grid.

$ --spin 0.9 --radius 1.5:5:8 -x -90 -y 0 --refine 30
Mass 1, spin 0.9, horizon at radius 1.43589

outcome          grid  refining  most orbits
captured            1        17            8  reached the horizon
escaped             7        13            9  left for infinity
unfinished          0         0            -  ran out of steps, fate unknown
unreliable          0         0            -  drifted in every attempt

Tolerance: 1e-8. Paths retried with smaller steps: 0.
Worst drift on a reliable path: energy 3.9e-12, angular momentum 2.5e-10, Carter 4.8e-42.
Shadow outline: none found on this grid.

$ --mass 3 --spin -0.7 --radius 90:30:2 --inclination 180:0:3 --speed 1:0:2 --resolution 3 --refine 3 --bound 1
Mass 3, spin -0.7, horizon at radius 5.14243

outcome          grid  refining  most orbits
captured           36       108            0  reached the horizon
escaped            48       107            1  left for infinity
bound               0        13            1  trapped between two radii
unfinished          0         0            -  ran out of steps, fate unknown
unreliable          0         0            -  drifted in every attempt

Tolerance: 1e-8. Paths retried with smaller steps: 0.
Worst drift on a reliable path: energy 2.8e-10, angular momentum 1.5e-10, Carter 3.4e-10.
Shadow outline: 24 points on 6 curves.
Repeated directions left out of the grid's counts: 24.

$ --spin 1 --radius 20 -x -20:20:3 -y 0 --retries 0
Mass 1, spin 1, horizon at radius 1

outcome          grid  refining  most orbits
captured            1        17            2  reached the horizon
escaped             2        14           32  left for infinity
unfinished          0         0            -  ran out of steps, fate unknown
unreliable          0        10            6  drifted in every attempt

Tolerance: 1e-8. Paths retried with smaller steps: 0.
Worst drift on a reliable path: energy 1e-08, angular momentum 4.3e-10, Carter 4.3e-42.
Shadow outline: 2 points on 2 curves.
The shadow may be larger at 1 of them, where the next path is unfinished or unreliable.
The outline runs off the side of the grid.

$ --spin 0.5 --radius 1e200 -x 5 -y 5
Mass 1, spin 0.5, horizon at radius 1.86603

outcome          grid  refining  most orbits
captured            0         0            -  reached the horizon
escaped             0         0            -  left for infinity
unfinished          0         0            -  ran out of steps, fate unknown
unreliable          1         0            0  drifted in every attempt

Tolerance: 1e-8. Paths retried with smaller steps: 1.
Shadow outline: none found on this grid.

$ --spin 0 --radius 10 --speed 0.43:0.47:2 -x 90 -y 0 --refine 4 --bound 2 --escape-radius 20
Mass 1, spin 0, horizon at radius 2
Escape radius 20

outcome          grid  refining  most orbits
captured            0         0            -  reached the horizon
escaped             1         2            0  left for infinity
bound               1         2            2  trapped between two radii
unfinished          0         0            -  ran out of steps, fate unknown
unreliable          0         0            -  drifted in every attempt

Tolerance: 1e-8. Paths retried with smaller steps: 0.
Worst drift on a reliable path: energy 2.8e-12, angular momentum 2.9e-10, Carter 2.1e-42.
Shadow outline: none found on this grid.

$ --mass 1e-20 --spin 0.9 --radius 2e-14 --speed 0.001 -x 45 -y 0
Mass 1e-20, spin 0.9, horizon at radius 1.43589e-20

outcome          grid  refining  most orbits
captured            0         0            -  reached the horizon
escaped             0         0            -  left for infinity
unfinished          1         0            9  ran out of steps, fate unknown
unreliable          0         0            -  drifted in every attempt

Tolerance: 1e-8. Paths retried with smaller steps: 0.
Worst drift on a reliable path: energy 3.9e-16, angular momentum 1.4e-09, Carter 1.1e-41.
Shadow outline: none found on this grid.
