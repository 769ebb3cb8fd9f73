.board {
  display: block;
  width: 100%;
  border-radius: 4%;
  background: radial-gradient(circle at 50% 42%, #fffaf0 35%, #f6e3c6);
  box-shadow: 0 7px 0 #c9a77c, 0 24px 60px #0008;
  user-select: none;
}

.dot { fill: #cdb592 }
