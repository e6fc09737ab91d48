#!/usr/bin/env python3
"""Deletes a mosaic while a client has stopped reading it, which a scene's client can't do."""
from client import Mosaic, Survey, floats, limited_to, refusal_of, request

with limited_to("512M"):
    survey = Survey("ann")
    survey.upload("ramp", 4, 1, floats([10, 20, 30, 40]), column=0.5)
    mosaic = Mosaic(survey, window=[0, 0, 4096, 4096])
    mosaic.wait_until_done()

    download = mosaic.download()
    received = len(download.read(1000))
    assert download.status == 200 and received == 1000
    assert request("DELETE", mosaic.path, survey.crew).status == 204

    while chunk := download.read(1 << 20):
        received += len(chunk)
    assert received < int(download.headers["Content-Length"]), "the download outlasted its mosaic"
    assert refusal_of(mosaic.download) == (404, "not_found")
