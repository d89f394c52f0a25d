# Carillon Clash Finder

A command that finds the muddy moments in a bell arrangement, and proposes gentler voicings.
