#!/bin/sh
# Runs largest.py with many transfers that can wait, which makes more of the planner's layouts fail.
exec "$(dirname "$0")/largest.py" 0 late
