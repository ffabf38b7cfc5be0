/* When the nest has been moved, the view closes in on its new home. */
.camera { transition: transform 1.6s 0.5s ease-in-out }
.cleared .camera { transform: translate(320px, 300px) scale(3) translate(-572px, -152px) }
