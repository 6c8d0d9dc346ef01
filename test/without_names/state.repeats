UÊŸ%®Ñ½%]4‘é‘ášéréZZ©ÕµË-Ü;¾™Q