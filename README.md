# Verb Pieces Lookup

A UDP server that builds and takes apart Cherokee verb forms, from tables written by speakers.
