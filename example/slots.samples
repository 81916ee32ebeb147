Table = Table([Empty, Empty, Empty, Empty, Empty, Empty, Empty, Empty, Empty, Used(7)])
