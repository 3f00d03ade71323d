# Follow Your Young Ballplayer
A TCP broker that turns a scorekeeper's play codes into notices for the players' families.
