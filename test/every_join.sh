#!/bin/sh
exec trials/run.sh every_join
