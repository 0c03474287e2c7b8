.gallery { width: min(44rem, 94vw); max-width: none }
header { display: flex; align-items: center; justify-content: space-between }
.examples { display: grid; grid-template-columns: repeat(auto-fill, minmax(max(8rem, 30%), 1fr)); gap: 0.5rem }
.examples button { flex-direction: column; gap: 0.6rem; height: auto; padding: 0.8rem }
.thumbnail { width: 100%; height: min(12rem, 22vh); stroke: #17151a; stroke-width: 6; stroke-linejoin: round }
