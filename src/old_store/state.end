
3281967407 10515 7 4 9223
