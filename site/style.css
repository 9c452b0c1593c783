@import "stet/look";

@palette { color: #3f6b45; gray: warm }

main {
  height: 100dvh;
}
