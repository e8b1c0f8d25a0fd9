@import "stet/look";

@palette { color: #f0b866; gray: cool }

#night { display: block; width: 100%; height: 100dvh }
