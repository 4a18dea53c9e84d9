#!/bin/sh
exec trials/run.sh long_stream
