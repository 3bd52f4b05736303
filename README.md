# retention

A Stet package that builds and searches a library of gas chromatography retention indices, inside a folder that its caller grants.
