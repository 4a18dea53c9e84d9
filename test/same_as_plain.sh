#!/bin/sh
exec trials/run.sh same_as_plain
