h2, li > div { overflow-wrap: anywhere }
li > span { white-space: nowrap }
