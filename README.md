# Six Wheels in Soft Sand

Drive a rover across the dunes of Mars to a sunny ridge before nightfall, in a terminal.
