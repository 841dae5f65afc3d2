@import "stet/look";

@palette { color: #7fe3d4; gray: cool }

main { height: 100dvh }

canvas { display: block; width: 100%; height: 100% }
