# Finch sightings and survival

An HTTP service that builds histories of color-banded finches from captures and sightings, and
estimates population and survival by the Jolly-Seber method.
