#!/bin/sh
echo "$3" | tr , '\n'
