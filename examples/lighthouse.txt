# The Lighthouse, a musical in two acts

scene Harbor
scene Tavern
scene Storm
scene Wreck
scene Finale

role Keeper: Harbor, Storm, Wreck, Finale
role Daughter: Harbor, Tavern, Storm, Finale
role Captain: Tavern, Storm, Wreck
role Mate: Tavern, Wreck
role Landlady: Tavern, Finale
role Ghost: Storm

# A star marks the role that someone usually plays.
performer Ada: *Keeper
performer Bea: *Daughter
performer Cal: *Captain, Keeper
performer Dev: *Mate, Captain
performer Eve: *Landlady, Daughter
performer Fin: *Ghost, Mate, Keeper
performer Gus: Mate, Ghost, Captain
performer Hana Ito: Landlady, Ghost
performer Ivy: Landlady, Mate
