.title { max-width: 11rem; overflow: hidden; text-overflow: ellipsis; white-space: nowrap; }

@media (width < 80rem) {
  .title { display: none; }
}
