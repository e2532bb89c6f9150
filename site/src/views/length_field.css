/* Split over two lines, one length would read as two. */
.sample { white-space: nowrap }
