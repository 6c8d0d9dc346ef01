.suggestion { overflow-wrap: anywhere }
