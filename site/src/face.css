.portrait { display: block; flex: none; overflow: hidden; border-radius: 50% }
img, .initials { width: 100%; height: 100%; font-size: inherit; object-fit: cover }
