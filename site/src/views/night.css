.night { position: relative; overflow: hidden }
canvas { position: absolute; width: 100%; height: 100% }
