# Tear Into Equal Shapes

Makes dissection puzzles in which a ragged sheet of stamps has to be torn along its perforations
into pieces of identical shape.
