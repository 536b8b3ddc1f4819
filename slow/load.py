#!/usr/bin/env python3
"""Writes a town's cemetery to time the program on, as NAME.csv and NAME.txt.

    slow/load.py NAME BURIALS STONES"""
import os
import random
import sys

sys.dont_write_bytecode = True
sys.path.insert(0, os.path.join(os.path.dirname(__file__), "..", "test"))
import cemetery

name, burials, stones = sys.argv[1], int(sys.argv[2]), int(sys.argv[3])
rng = random.Random(1)
people = [cemetery.person(rng, number) for number in range(burials)]
cemetery.write_register(f"{name}.csv", people)
cemetery.write_stones(f"{name}.txt", rng, rng.sample(people, stones))
