# Every Loop in the Park

`loops` counts and samples the circular walks of a trail network.
