# seismap

Lays out a seismic survey around obstacles, and maps its coverage. See SPEC.md.
