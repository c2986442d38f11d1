# Notices Across Renumbered Categories

A broker for a licensing desk's circulars, whose subscriptions keep their meaning when activity codes are split, merged and renumbered.
