#!/bin/sh
exec trials/run.sh every_error_pattern
