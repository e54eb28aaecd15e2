gate,opening,level,flow
North,0,210,0.0
North,0,212,0.0
North,0,214,0.0
North,0.5,210,15.1
North,0.5,212,18.0
North,0.5,214,20.4
North,1,210,29.3
North,1,212,35.2
North,1,214,40.3
North,2,210,55.3
North,2,212,67.7
North,2,214,78.2
South,0,210,0.0
South,0,212,0.0
South,0,214,0.0
South,0.5,210,15.1
South,0.5,212,18.0
South,0.5,214,20.4
South,1,210,29.3
South,1,212,35.2
South,1,214,40.3
South,2,210,55.3
South,2,212,67.7
South,2,214,78.2
