# Drone tile reprojection

An HTTP service that puts drones' raster tiles on a project's common grid. SPEC.md describes it.
