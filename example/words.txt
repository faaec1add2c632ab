# A small sample to try the program with. It isn't a full list.
AIRIEST
ANTISEX
ARISTAE
ARTISTE
ASTRIDE
ATONIES
ATTIRES
AUNTIES
BAITERS
BANTIES
BASINET
CERTAIN
CINEAST
COINERS
DETAINS
EASTING
ELASTIN
ELATION
ENTAILS
ENTASIA
ENTRAIN
ERASION
ETESIAN
FAINEST
FAINTER
FAIREST
GAITERS
GRANITE
HAIRNET
HASTIER
IGNORES
INDORSE
INERTIA
INGESTA
INMATES
INSTATE
INSTEAD
INTAKES
IRONERS
KERATIN
LATRINE
MAESTRI
MERINOS
MINARET
NAIVEST
NASTIER
NATIVES
NITRATE
NOISIER
ORIENTS
ORPINES
OUTLINE
PAINTER
PANTIES
PARTIES
PERTAIN
PIRATES
PIZZAZZ
QUICKLY
RACIEST
RAIMENT
REALIST
REGIONS
RELIANT
RETAILS
RETAIN
RETAINS
RETINA
RETINAS
ROUTINE
SAINTED
SALIENT
SALTIER
SAPIENT
SATINET
SATIRE
SATIRES
SEATING
SENIOR
SENIORS
SESTINA
SHEITAN
SINUATE
SNOWIER
STAINED
STAINER
STEARIN
STONIER
TARRIES
TAURINE
TAWNIES
TEARING
TEASING
TERRAIN
TINWARE
TIRADES
TISANE
TOENAIL
TRAINED
TRAINEE
TRAINER
URINATE
VAINEST
VERSION
WAITERS
ZANIEST
