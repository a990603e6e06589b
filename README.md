# Transect Rate Service

An HTTP service that stores dated shorelines, and reports how fast the shore moves along each transect.
