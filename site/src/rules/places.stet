// A place is one district's wind or snow. Warnings are compared, decided and sent a place at a
// time. The warnings that a place has are called its lane. The saved types spell a place out as two
// fields, and have methods that give it.
import ./weather { District, Hazard }

pub data Place { hazard: Hazard, district: District }
