item,aisle,depth
washers,2,18
bolts,1,10
tape,2,1
hinges,4,12.5
nuts,1,10
