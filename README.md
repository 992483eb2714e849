# Integer Mercator Tile Service

An HTTP service on Postgres that keeps surveyors' points, and says which map tile and pixel each
falls on. SPEC.md describes it, and NOTES.md lists its rules.
