{"last_played":"own_garden","games":[{"name":"behind_the_pot","yard":{"garden":["lawn","kennel","lawn","lawn","lawn","lawn","lawn",{"piece":"lavender"},{"piece":"lavender"},{"piece":"hedge"},{"piece":"hedge"},"lawn","mat","lawn","lawn","lawn","lawn","lawn","lawn","lawn","lawn","lawn","lawn",{"piece":"path"},"lawn","lawn",{"tree":["apple",3]},"lawn",{"piece":"rose"},"lawn","lawn","lawn","lawn","lawn",{"piece":"path"},"lawn","lawn",{"piece":"pot"},"lawn","lawn","lawn","lawn","lawn","lawn","lawn",{"piece":"path"},"lawn","lawn","lawn","lawn","lawn","lawn","hole","lawn",{"piece":"rose"},"lawn",{"piece":"path"},"lawn","lawn","lawn","lawn","lawn","lawn",{"piece":"pot"},"lawn","lawn",{"piece":"hedge"},{"piece":"path"},{"piece":"hedge"},{"piece":"pond"},{"piece":"pond"},"lawn","lawn","lawn","lawn","lawn","lawn"],"bones":[{"place":{"buried":30},"memory":[{"bearing":"two_steps","landmark":{"piece":"lavender"}},{"bearing":"two_steps","landmark":{"piece":"rose"}}]}],"wanted":0,"dog":12,"home":12},"days_gone":1,"pieces_used":1},{"name":"gnome_from_gnome","yard":{"garden":[{"piece":"rose"},{"piece":"rose"},"lawn","lawn","lawn","lawn","lawn","lawn","lawn","kennel","lawn","lawn","lawn","lawn","lawn","lawn","lawn","lawn","lawn","lawn","mat","lawn","lawn","lawn","lawn","lawn","lawn","lawn","lawn","lawn","lawn",{"piece":"path"},"lawn","lawn",{"piece":"lavender"},"lawn","lawn","lawn","lawn","lawn","lawn","lawn",{"piece":"path"},"lawn","lawn","lawn","lawn","lawn","lawn","lawn","lawn","lawn","lawn",{"piece":"path"},"lawn","lawn","hole",{"piece":"gnome"},"lawn","lawn","lawn","lawn","lawn","lawn",{"piece":"path"},{"piece":"pot"},"lawn","lawn","lawn","lawn","lawn","lawn",{"piece":"pond"},{"piece":"pond"},"lawn",{"piece":"path"},{"piece":"pot"}],"bones":[{"place":{"buried":44},"memory":[{"bearing":"two_steps","landmark":{"piece":"lavender"}},{"bearing":"three_steps","landmark":{"piece":"gnome"}}]}],"wanted":0,"dog":20,"home":20},"days_gone":1,"pieces_used":0},{"name":"own_garden","yard":{"garden":[{"piece":"hedge"},{"piece":"hedge"},{"piece":"hedge"},"lawn","lawn","kennel","lawn","lawn","lawn","lawn",{"tree":["apple",3]},"lawn","lawn","hole","lawn","lawn","mat","lawn","lawn","lawn","lawn","lawn","lawn",{"piece":"rose"},"lawn","lawn","lawn",{"piece":"path"},"lawn","lawn","lawn","hole",{"piece":"gnome"},"lawn","lawn",{"tree":["cherry",1]},"lawn","lawn",{"piece":"path"},"lawn","lawn","lawn","lawn","lawn","lawn","lawn",{"piece":"pot"},"lawn","lawn","lawn","lawn","lawn","lawn","lawn","lawn","lawn","lawn","lawn","lawn","lawn","lawn",{"piece":"lavender"},"hole","lawn",{"piece":"pond"},{"piece":"pond"},{"piece":"gnome"},"lawn","lawn","lawn","lawn","lawn","lawn","lawn",{"piece":"pond"},{"piece":"pond"},{"piece":"pond"}],"bones":[{"place":{"buried":11},"memory":[{"bearing":"in_front","landmark":{"piece":"hedge"}},{"bearing":"two_steps","landmark":{"piece":"rose"}}]},{"place":{"buried":19},"memory":[{"bearing":"three_steps","landmark":"tree"},{"bearing":"three_steps","landmark":{"piece":"gnome"}}]},{"place":{"buried":63},"memory":[{"bearing":"behind","landmark":{"piece":"pond"}},{"bearing":"two_steps","landmark":{"piece":"lavender"}}]}],"wanted":1,"dog":16,"home":16},"days_gone":4,"pieces_used":1}],"rosettes":[["behind_the_pot","gold"]]}
