import ./screens/cast { Cast }

view Page() { <Cast/> }
