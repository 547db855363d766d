# metar

Spells out coded aviation weather reports, one group at a time.
